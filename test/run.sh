#!/bin/sh
# Tests the output and exit codes of the built program, $PROGRAM. It runs in an empty folder.
set -eu

# Runs a command, saves what it prints in the files out and err, and checks its exit code.
expect_exit() {
  expected_code=$1
  shift
  code=0
  "$@" > out 2> err || code=$?
  if [ "$code" != "$expected_code" ]; then
    echo "$*: expected exit code $expected_code, but got $code: $(cat err)"
    exit 1
  fi
}

expect_text() {
  grep -qF -- "$2" "$1" || { echo "expected '$2' in $1, but got: $(cat "$1")"; exit 1; }
}

cat > house <<'END'
[paragraph Body]
font = Garamond
size = 10
weight = regular
color = #000
[character Strong]
weight = bold
END

echo 'a <weight bold>b</weight>' > ad
echo '<para Body>a <char Strong>b</char>' > expected
expect_exit 0 "$PROGRAM" -s house ad
diff expected out

expect_exit 0 "$PROGRAM" -s house ad -o saved
diff expected saved

ln -s ad link
expect_exit 2 "$PROGRAM" -s house ad -o link
expect_text ad '<weight bold>'

ln house hard-link
expect_exit 2 "$PROGRAM" -s house ad -o hard-link
expect_text hard-link '[paragraph Body]'

# Standard output can be an input too.
for input in ad house; do
  cp "$input" before
  for redirect in '>>' '1<>'; do
    expect_exit 2 sh -c "\"\$0\" -s house ad $redirect $input" "$PROGRAM"
    expect_text err 'standard output would overwrite an input'
    cmp before "$input"
  done
done

# So can standard error, and then there's nowhere to complain.
cp ad ad.before
cp house house.before
for redirect in '2>> house' '2<> ad' '>> ad 2>&1'; do
  expect_exit 2 sh -c "\"\$0\" -s house ad $redirect" "$PROGRAM"
  cmp ad.before ad
  cmp house.before house
  cmp /dev/null out
done

# Saving the copy would replace the file that the report goes to.
expect_exit 2 sh -c '"$0" -s house ad -o clean 2> clean' "$PROGRAM"
echo 'styleclean: --out would overwrite the report' | diff - clean

# Here the shell has already emptied the copy, which mustn't pass for a success.
cp ad emptied
expect_exit 2 sh -c '"$0" -s house emptied > emptied' "$PROGRAM"

# A device, such as a terminal, can be read and written with no harm.
expect_exit 0 sh -c '"$0" -s house /dev/null > /dev/null' "$PROGRAM"

expect_exit 0 sh -c '"$0" -s house /dev/null 2> /dev/null' "$PROGRAM"

# The copy and the report can share a file or a pipe.
{ cat expected; echo 'Overrides: 1 before, 0 after.'; } > expected-both
for ending in '> both 2>&1' '2>&1 | cat > both'; do
  expect_exit 0 sh -c "\"\$0\" -s house ad $ending" "$PROGRAM"
  diff expected-both both
done

expect_exit 2 "$PROGRAM" -s house missing
expect_text err 'no such file or folder'

# A link that leads nowhere is blamed on whichever file it stands for.
ln -s loop loop
expect_exit 2 "$PROGRAM" -s house loop -o saved
expect_exit 2 "$PROGRAM" -s missing ad -o loop
expect_exit 3 "$PROGRAM" -s house ad -o loop
expect_text err "can't write the cleaned copy: loop"

# A stream that's only open for reading fails every write, as a full disk does.
expect_exit 3 sh -c '"$0" -s house ad 1< expected' "$PROGRAM"
expect_exit 3 sh -c '"$0" -s house ad 2< expected' "$PROGRAM"

expect_exit 0 "$PROGRAM" --help
expect_text out usage
