#!/bin/sh
# Cleans a whole catalog against a large sheet: 20,000 paragraphs, and 50 styles of each kind.
. "$(dirname "$0")/helpers.sh"

awk 'BEGIN {
  print "[paragraph P0]\nfont = Garamond\nsize = 10\nweight = regular\ncolor = #000"
  for (i = 1; i < 50; i++) printf "[paragraph P%d]\nbased on = P%d\nsize = %d\n", i, i - 1, 10 + i
  for (i = 0; i < 50; i++) printf "[character C%d]\nweight = bold\ncolor = #FF00%02X\n", i, i

  for (i = 0; i < 20000; i++) {
    p = i % 50
    c = i % 47
    printf "<font Garamond><size %d>Item %d, <weight 700><color #FF00%02X>$5</color></weight>", \
      10 + p, i, c > "catalog"
    print " each</size></font>" > "catalog"
    printf "<para P%d>Item %d, <char C%d>$5</char> each\n", p, i, c > "expected"
  }
}' > house

"$PROGRAM" -s house catalog -o out 2> report
cmp expected out
grep -q ' 0 after' report
