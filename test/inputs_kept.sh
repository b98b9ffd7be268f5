#!/bin/sh
# However a run would have ended, it writes nothing anywhere if standard error is one of its inputs.
set -eu

printf '[paragraph Body]\nfont = Garamond\nsize = 10\nweight = regular\ncolor = #000\n' > good.sheet
echo 'a <size 9.9>b</size>' > good.copy
echo '<size' > mistaken
printf '\351' > latin1
ln -s loop loop
mkdir folder
: > input
ln input hard-link
ln -s input link
ln -s ../input folder/link

# Runs a command line, with a copy of the first argument in the file named input.
expect_silence() {
  cat "$1" > input
  code=0
  sh -c "\"\$0\" $2" "$PROGRAM" > out 2> err || code=$?
  if [ "$code" != 2 ] || ! cmp -s "$1" input || [ -s out ] || [ -s err ] || [ -e saved ]; then
    echo "$2: with $1 as the input, it exited with $code, and left: $(cat input out err)"
    exit 1
  fi
}

# Tries the input as the copy and as the sheet, with the rest of a command line.
as_either() {
  expect_silence good.copy "-s good.sheet $1"
  expect_silence good.sheet "good.copy -s $1"
}

for name in input ./folder/../input link hard-link; do
  for redirect in '2>> input' '2<> input' '2>> link' '>> hard-link 2>&1'; do
    as_either "$name $redirect"
  done
done

as_either '/dev/stdin < input 2>> input'

for out in saved input link missing/saved loop . folder /dev /proc /dev/stdout /dev/stderr; do
  as_either "input -o $out 2>> input"
  as_either "link -o $out 2>> input"
  as_either "folder/link -o $out 2>> input"
done

# Something is wrong with the input, or with the other one.
for content in mistaken latin1; do
  expect_silence "$content" '-s good.sheet input 2>> input'
  expect_silence "$content" '-s input good.copy 2>> input'
done

for other in mistaken latin1 missing loop folder; do
  expect_silence good.copy "-s $other input 2>> input"
  expect_silence good.sheet "-s input $other 2>> input"
done
