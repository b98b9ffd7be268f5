#!/bin/sh
# Cleans 40,000 untagged lines. On half of them, all 501 paragraph styles need no overrides, so only
# the characters in character styles tell them apart.
. "$(dirname "$0")/helpers.sh"

body_sheet > house
awk 'BEGIN {
  for (i = 0; i < 500; i++) {
    printf "[paragraph P%d]\nbased on = Body\nfont = F%d\nsize = 7\n", i, i
    printf "[character C%d]\nfont = F%d\nsize = 7\n", i, i
  }

  for (i = 0; i < 20000; i++) {
    n = i % 500
    printf "<font F%d><size 7>Limit %d.</size></font>\n", n, i > "catalog"
    printf "Item <font F%d><size 7>%d</size></font> each\n", n, i > "catalog"
    printf "<para P%d>Limit %d.\n", n, i > "expected"
    printf "<para Body>Item <char C%d>%d</char> each\n", n, i > "expected"
  }
}' >> house

"$PROGRAM" -s house catalog -o out 2> report
cmp expected out
grep -qx 'Overrides: 80000 before, 0 after.' report
