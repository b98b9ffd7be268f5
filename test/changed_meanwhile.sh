#!/bin/sh
# Changes files on a real disk while a run waits for a slow input.
. "$(dirname "$0")/helpers.sh"

top=$PWD

# meanwhile CHANGE CHECK...
# Runs the check in a new folder. Its command line has to read the pipe named slow, and the change
# is made while it waits for that.
meanwhile() {
  cd "$(mktemp -d "$top/run.XXXXXX")"
  body_sheet > house
  mkdir ads linked
  echo '<size 9.9>Old</size>' > ads/ad
  ln -s ../ads/ad linked/ad
  ln ads/ad hard-link
  mkfifo slow
  timeout 30 sh -c "{ $1; cat house; } > slow" &
  shift
  "$@"
  wait $!
}

# expect_ad_kept ARGUMENTS CHANGE WORD
# The run has to be refused, and leave the ad uncleaned, with that word in it.
expect_ad_kept() {
  meanwhile "$2" expect_refusal "$1" 'would overwrite an input'
  echo "<size 9.9>$3</size>" | cmp - ads/ad
  [ "$(ls -A ads)" = ad ]
}

expect_ad_kept '-s house slow ads/ad --out-dir ads --snap all' 'sed -i s/Old/New/ ads/ad' New
expect_ad_kept '-s house slow ads/ad --out-dir clean' 'ln -s ads clean' Old

# This save replaces the link that was named, and not the ad that it led to.
expect_ad_kept '-s house slow linked/ad --out-dir ads' 'sed -i s/Old/New/ linked/ad' Old
expect_ad_kept '-s house linked/ad slow --out-dir clean' \
  'sed -i s/Old/New/ linked/ad; ln -s ads clean' Old

# After this save, the output is the old file, and the input is a new one.
expect_ad_kept '-s slow ads/ad >> ads/ad' 'sed -i s/Old/New/ ads/ad' New
expect_ad_kept '-s slow ads/ad -o hard-link' 'sed -i s/Old/New/ ads/ad' New

# An editor has moved the ad aside, and has yet to write the new one.
meanwhile 'mv ads/ad backup; ln -s ads clean' run '-s house ads/ad slow --out-dir clean' 2
[ -z "$(ls -A ads)" ]

# A new link can lead to the report, or to another output.
meanwhile "ln -s '$stderr' out" expect_refusal '-s house slow -o out' 'would overwrite the report'
meanwhile 'ln -s new out' expect_refusal '-s house slow -o out --adopt new' 'would be one file'
[ ! -e new ]

# Valid runs go on, though the disk may give an output the inode number that an input had.
for change in 'rm ads/ad hard-link; mkdir clean; echo old > clean/ad' \
    'rm -r ads; mkdir clean ads'; do
  meanwhile "$change" run '-s house ads/ad slow --out-dir clean --snap all' 0
  echo '<para Body>Old' | cmp - clean/ad
done

# The sheet is saved again and again, so that a save can fall inside every check of a long run.
for number in $(seq 500); do echo a > "ads/$number"; done
: > saving
timeout 30 sh -c 'while [ -e saving ]; do sed -i "" house; done' &
trap 'rm saving; wait' EXIT
for _ in $(seq 20); do
  "$PROGRAM" -s house ads/* --out-dir many --adopt house 2>&1 | grep -q 'would overwrite an input'
done
[ ! -e many ]
