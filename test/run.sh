#!/bin/sh
# Tests the output and exit codes of the built program.
. "$(dirname "$0")/helpers.sh"

body_sheet > house
printf '[character Strong]\nweight = bold\n' >> house
echo 'a <weight bold>b</weight>' > ad
echo '<para Body>a <char Strong>b</char>' > expected
run '-s house ad' 0
diff expected "$stdout"
echo 'Overrides: 1 before, 0 after.' | diff - "$stderr"

run '-s house ad -o saved' 0
diff expected saved

ln -s ad link
expect_refusal '-s house ad -o link' '--out would overwrite an input'
expect_text ad '<weight bold>'

ln house hard-link
expect_refusal '-s house ad -o hard-link' '--out would overwrite an input'
expect_text hard-link '[paragraph Body]'

# Standard output can be an input too.
for input in ad house; do
  cp "$input" before
  for redirect in '>>' '1<>'; do
    expect_refusal "-s house ad $redirect $input" 'standard output would overwrite an input'
    cmp before "$input"
  done
done

# Here the shell has already emptied the copy, which mustn't pass for a success.
cp ad emptied
run '-s house emptied > emptied' 2

# A device, such as a terminal, can be read and written with no harm.
run '-s house /dev/null > /dev/null' 0

expect_refusal '-s house missing' 'no such file or folder'

# A link that leads nowhere is blamed on whichever file it stands for.
ln -s loop loop
run '-s house loop -o saved' 2
run '-s missing ad -o loop' 2
run '-s house ad -o loop' 3
expect_text "$stderr" "can't write the cleaned copy: loop"

# A stream that's only open for reading fails every write, as a full disk does.
run '-s house ad 1< expected' 3
run '-s house ad 2< expected' 3

run --help 0
expect_text "$stdout" usage
