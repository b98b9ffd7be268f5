#!/bin/sh
# Changes files on a real disk while a run waits for a slow input.
set -eu

# Takes a command line that reads the pipe named slow, what's done while it waits for that, and its
# exit code. Each run has a folder of its own.
run() {
  arguments=$1 change=$2
  cd "$(mktemp -d "$top/run.XXXXXX")"
  printf '[paragraph Body]\nfont = Garamond\nsize = 14\nweight = regular\ncolor = #000\n' > house
  mkdir ads linked
  echo '<size 13.9>Old</size>' > ads/ad
  ln -s ../ads/ad linked/ad
  ln ads/ad hard-link
  mkfifo slow
  timeout 30 sh -c "{ $change; cat house; } > slow" &
  code=0
  sh -c "\"\$0\" $arguments" "$PROGRAM" 2> err || code=$?
  wait $!
  if [ "$code" != "$3" ]; then
    echo "$arguments, with $change: it exited with $code: $(cat err)"
    exit 1
  fi
}

# Takes a command line, what's done meanwhile, and the word that the ad should be left with.
expect_refusal() {
  run "$1" "$2" 2
  grep -q 'would overwrite an input' err
  echo "<size 13.9>$3</size>" | cmp - ads/ad
  [ "$(ls -A ads)" = ad ]
}

top=$PWD
expect_refusal '-s house slow ads/ad --out-dir ads --snap all' 'sed -i s/Old/New/ ads/ad' New
expect_refusal '-s house slow ads/ad --out-dir clean' 'ln -s ads clean' Old

# This save replaces the link that was named, and not the ad that it led to.
expect_refusal '-s house slow linked/ad --out-dir ads' 'sed -i s/Old/New/ linked/ad' Old
expect_refusal '-s house linked/ad slow --out-dir clean' \
  'sed -i s/Old/New/ linked/ad; ln -s ads clean' Old

# After this save, the output is the old file, and the input is a new one.
expect_refusal '-s slow ads/ad >> ads/ad' 'sed -i s/Old/New/ ads/ad' New
expect_refusal '-s slow ads/ad -o hard-link' 'sed -i s/Old/New/ ads/ad' New

# An editor has moved the ad aside, and has yet to write the new one.
run '-s house ads/ad slow --out-dir clean' 'mv ads/ad backup; ln -s ads clean' 2
[ -z "$(ls -A ads)" ]

# A new link can lead to the report, or to another output.
run '-s house slow -o out' 'ln -s err out' 2
grep -q 'would overwrite the report' err
run '-s house slow -o out --adopt new' 'ln -s new out' 2
grep -q 'would be one file' err
[ ! -e new ]

# Valid runs go on, though the disk may give an output the inode number that an input had.
for change in 'rm ads/ad hard-link; mkdir clean; echo old > clean/ad' \
    'rm -r ads; mkdir clean ads'; do
  run '-s house ads/ad slow --out-dir clean --snap all' "$change" 0
  echo '<para Body>Old' | cmp - clean/ad
done

# The sheet is saved again and again, so that a save can fall inside every check of a long run.
for number in $(seq 500); do echo a > "ads/$number"; done
: > saving
timeout 30 sh -c 'while [ -e saving ]; do sed -i "" house; done' &
trap 'rm saving; wait' EXIT
for _ in $(seq 20); do
  "$PROGRAM" -s house ads/* --out-dir many --adopt house 2>&1 | grep -q 'would overwrite an input'
done
[ ! -e many ]
