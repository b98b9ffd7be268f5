#!/bin/sh
# Changes files on a real disk while a run waits for a slow input.
set -eu

# Takes a command line that reads the pipe named slow, what's done while it waits for that, and its
# exit code. Each run has a folder of its own.
run() {
  arguments=$1 change=$2
  cd "$(mktemp -d "$top/run.XXXXXX")"
  printf '[paragraph Body]\nfont = Garamond\nsize = 14\nweight = regular\ncolor = #000\n' > house
  mkdir ads
  echo '<size 13.9>Old</size>' > ads/ad
  mkfifo slow
  timeout 30 sh -c "{ $change; cat house; } > slow" &
  code=0
  sh -c "\"\$0\" $arguments" "$PROGRAM" 2> err || code=$?
  wait $!
  [ "$code" = "$3" ] || { echo "$arguments, with $change: it exited with $code: $(cat err)"; exit 1; }
}

# Takes a command line, what's done meanwhile, and the word that the ad should be left with.
expect_refusal() {
  run "$1" "$2" 2
  grep -q 'would overwrite an input' err
  echo "<size 13.9>$3</size>" | cmp - ads/ad
  [ "$(ls -A ads)" = ad ]
}

top=$PWD
expect_refusal '-s house slow ads/ad --out-dir ads --snap all' 'sed -i s/Old/New/ ads/ad' New
expect_refusal '-s house slow ads/ad --out-dir clean' 'ln -s ads clean' Old
