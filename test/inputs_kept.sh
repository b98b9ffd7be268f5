#!/bin/sh
# However a run would have ended, it writes nothing anywhere if standard error is one of its inputs.
. "$(dirname "$0")/helpers.sh"

body_sheet > good.sheet
echo 'a <size 9.9>b</size>' > good.copy
echo '<size' > mistaken
printf '\351' > latin1
ln -s loop loop
mkdir folder
: > input
ln input hard-link
ln -s input link
ln -s ../input folder/link

# expect_silence FILE ARGUMENTS
# The file named input starts as a copy of FILE, and has to stay one.
expect_silence() {
  cat "$1" > input
  run "$2" 2
  if ! cmp -s "$1" input || [ -s "$stdout" ] || [ -s "$stderr" ] || [ -e saved ]; then
    fail "$2: with $1 as the input, it left: $(cat input "$stdout" "$stderr")"
  fi
}

# Tries the input as the copy and as the sheet, with the rest of a command line.
as_either() {
  expect_silence good.copy "-s good.sheet $1"
  expect_silence good.sheet "good.copy -s $1"
}

for name in input ./folder/../input link hard-link; do
  for redirect in '2>> input' '2<> input' '2>> link' '>> hard-link 2>&1'; do
    as_either "$name $redirect"
  done
done

as_either '/dev/stdin < input 2>> input'

for out in saved input link missing/saved loop . folder /dev /proc /dev/stdout /dev/stderr; do
  as_either "input -o $out 2>> input"
  as_either "link -o $out 2>> input"
  as_either "folder/link -o $out 2>> input"
done

# Something is wrong with the input, or with the other one.
for content in mistaken latin1; do
  expect_silence "$content" '-s good.sheet input 2>> input'
  expect_silence "$content" '-s input good.copy 2>> input'
done

for other in mistaken latin1 missing loop folder; do
  expect_silence good.copy "-s $other input 2>> input"
  expect_silence good.sheet "-s input $other 2>> input"
done

# A device, such as a terminal, can be read and written with no harm.
run '-s good.sheet /dev/null 2> /dev/null' 0
