#!/bin/sh
# Cleans 500 ads of 400 lines each. Each ad has fonts of its own, so 1,000 styles are adopted.
. "$(dirname "$0")/helpers.sh"

mkdir ads expected
body_sheet > house
awk 'BEGIN {
  for (i = 0; i < 500; i++) {
    ad = "ads/" i
    wanted = "expected/" i
    for (line = 0; line < 200; line++) {
      printf "Now <font G%d><size 18>$%d</size></font> each\n", i, line > ad
      printf "<font F%d><size 7>Limit %d.</size></font>\n", i, line > ad
      printf "<para Body>Now <char G%d 18pt>$%d</char> each\n", i, line > wanted
      printf "<para Body F%d 7pt>Limit %d.\n", i, line > wanted
    }

    close(ad)
    close(wanted)
  }
}' >> house

"$PROGRAM" -s house ads/* --out-dir clean --adopt new 2> report
diff -r expected clean
grep -qx 'Overrides: 400000 before, 0 after.' report
[ "$(grep -c '^Adopted: ' report)" = 1000 ]
