#!/bin/sh
# Runs campaigns among real links and redirections, and checks just what each run leaves.
. "$(dirname "$0")/helpers.sh"

mkdir work shared
body_sheet > shared/house
printf '<size 7>a</size>\n<size 7>b</size>\n' > shared/ad
cd work
cp ../shared/house house
echo '<size 7>c</size>' > ad1
echo '<size 7>d</size>' > ad2
: > log

snapshot() {
  find . ../shared | sort
  find . ../shared -type f ! -samefile log -exec cksum {} + | sort
}

# expect_nothing_saved ARGUMENTS [MESSAGE]
# The run has to be refused. What it says has to end with the message, or with none, be empty.
expect_nothing_saved() {
  : > log
  snapshot > ../before
  run "$1" 2
  snapshot | diff ../before - || fail "$1: it saved something"
  said=$(cat "$stdout" "$stderr" log)
  case "$said" in
    *"${2:-}") if [ -n "${2:-}" ] || [ -z "$said" ]; then return; fi ;;
  esac
  fail "$1: it said: $said"
}

# An input may be a link to a shared drive, even from inside the output folder.
mkdir linked
ln -s ../../shared/ad linked/ad
ln -s ../../shared/house linked/house
run '-s linked/house linked/ad ad1 --out-dir clean' 0
run '-s linked/house linked/ad --out-dir .' 0
cmp ad clean/ad
run '-s linked/house ad1 --out-dir linked' 0
cmp linked/ad1 clean/ad1
expect_nothing_saved '-s house ../shared/ad --out-dir linked' 'would overwrite an input'
rm -r ad clean

# A link in the folder can't send a save anywhere else.
ln -s ../../shared/elsewhere linked/ad2
run '-s house ad2 --out-dir linked' 3
grep -q "can't write the cleaned copy: linked/ad2" "$stderr"
[ ! -e ../shared/elsewhere ]

# One copy's output is another input or output, under another name.
mkdir taken
for link in 'ln ad1' 'ln -s ../ad1' 'ln house' 'ln -s ../house'; do
  $link taken/ad2
  expect_nothing_saved '-s house ad1 ad2 --out-dir taken' 'would overwrite an input'
  rm taken/ad2
done

ln -s ad1 taken/ad2
expect_nothing_saved '-s house ad1 ad2 --out-dir taken' 'would be one file'
echo earlier > taken/ad1
ln -f taken/ad1 taken/ad2
expect_nothing_saved '-s house ad1 ad2 --out-dir taken' 'would be one file'

# If standard error is any input, nothing is written anywhere, whatever else is wrong.
for input in house ad1 ad2; do
  for options in '--out-dir clean' '--out-dir .' '' '--out-dir clean -o saved' 'x --out-dir clean' \
      '--out-dir clean --adopt new' '--out-dir clean --adopt .'; do
    expect_nothing_saved "-s house ad1 ad2 $options 2>> $input"
  done
done

# Nor is a copy saved over the report.
for link in 'ln log' 'ln -s ../log'; do
  rm taken/ad2
  $link taken/ad2
  expect_nothing_saved '-s house ad1 ad2 --out-dir taken 2>> log' 'would overwrite the report'
done

# The new sheet is guarded in the same ways.
ln -s clean/ad1 to-copy
ln -s clean to-folder
for sheet in to-copy to-folder/ad1 "$PWD/clean/../clean/ad1"; do
  expect_nothing_saved "-s house ad1 ad2 --out-dir clean --adopt '$sheet'" 'would be one file'
done

expect_nothing_saved '-s house ad1 --out-dir clean --adopt to-folder/../house' \
  'would overwrite an input'
expect_nothing_saved '-s linked/house ad1 --adopt ../shared/house' 'would overwrite an input'
expect_nothing_saved '-s house ad1 --adopt log 2>> log' '--adopt would overwrite the report'
for options in '--adopt log >> log' '--adopt /dev/stdout' '--adopt /dev/fd/1 -o /dev/stdout'; do
  expect_nothing_saved "-s house ad1 $options" 'would be one file'
done

# It may be a stream, or be on a shared drive. But a link in the output folder can't lead it there.
run '-s house ad1 ../shared/ad --out-dir adopted --adopt /dev/stdout' 0
grep -qxF '[paragraph Body 7pt]' "$stdout"
cp "$stdout" expected
rm linked/ad
ln -s ../../shared linked/drive
run '-s house ad1 ../shared/ad --out-dir linked --adopt linked/drive/new' 3
[ ! -e ../shared/new ]
run '-s house ad1 ../shared/ad --out-dir adopted --adopt linked/drive/new' 0
cmp expected ../shared/new

# A stream's name goes through links that can be followed, but not read.
expect_nothing_saved '-s house ad1 --out-dir /dev/stdin < ad1' '--out-dir would overwrite an input'

# Standard output isn't used, so it can be anything.
run '-s house ad1 ad2 --out-dir clean >> ad1' 0
echo '<size 7>c</size>' | cmp - ad1

# A name needn't be UTF-8.
latin1=$(printf 'caf\351')
cp ad1 "$latin1"
run "-s house ad1 $latin1 --out-dir clean" 0
cmp clean/ad1 "clean/$latin1"
ln -s "$latin1" taken/ad1-link
cp ad1 ad1-link
expect_nothing_saved "-s house ad1-link $latin1 --out-dir taken" 'would be one file'
