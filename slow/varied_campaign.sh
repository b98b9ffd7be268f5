#!/bin/sh
# Cleans 500 ads of 400 lines each. Run it in an empty folder, with PROGRAM set.
#
# Each of 2,400 looks fills some whole lines, and earns a paragraph style. Most lines have three of
# them, always the same three together. Two of those need a character style, which adds 1,600.
. "$(dirname "$0")/../test/helpers.sh"

mkdir ads
body_sheet > house
awk 'BEGIN {
  for (i = 0; i < 500; i++) {
    ad = "ads/" i
    for (line = 0; line < 400; line++) {
      words = line % 7 == 0 ? 1 : 3
      for (word = 0; word < words; word++) {
        n = look[words] = (look[words] + 1777) % 2400
        printf "<font F%d><size %d><color #%d0FF00>word</color></size></font>", \
          n % 20, 12 + int(n / 20) % 20, int(n / 400) > ad
      }

      print "" > ad
    }

    close(ad)
  }
}'

"$PROGRAM" -s house ads/* --out-dir clean --adopt new 2> report
grep -qx 'Overrides: 1626000 before, 0 after.' report
[ "$(grep -c '^Adopted: ' report)" = 4000 ]
