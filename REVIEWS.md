# Reviews

## 2027-01-08, after the rule for lines with no `<para>` tag

**No bug found.**

### What was tried
- 8,000 made-up sheets and copies against a fresh model, with and without `--adopt`: looks, styles,
  ties, the "after" count, and cleaning twice. Each of their 8,200 suggestions, pasted in alone,
  saved at least one override for each use that it listed.
- Odd spellings of sizes, weights and colors, text that looks like tags, odd font and file names,
  mixed line endings, a copy cut short, an empty one, and two joined together.
- Links into and out of the output folder, shared descriptors, slow pipes, a full disk, the command
  piped into itself, six runs into one folder at once, and runs that were killed.
- A million lines, one line of 800,000 stretches, 200,000 nested tags, 5,000 ads, 3,000 adopted
  styles, and inheritance 5,000 deep. None took over 4 seconds or 900 MB.

### For the owner to decide
Each of these follows the rules as they're written, but could hurt. The sheet is
examples/house.styles.

1. **An untagged line can lose a character style that you applied, with no override saved.** Add a
   character style Kicker, of size 12 and bold. `<char Kicker><size 14>Sale</size></char>` comes out
   as `<para Subhead><font Garamond>Sale</font>`, with one override before and one after. The ticket
   asks for the fewest characters in character styles, but SPEC.md keeps the applied style in a tie.
   It also sits oddly with NOTES.md's first question: `<char Fine>Prices may vary.</char>` does keep
   Fine, though Legal would fit it exactly. Which should win?
2. **Whole lines can still end up in a character style,** which is what the ticket complained of.
   - Cleaning tags every line. So if you clean `<size 7>One</size>`, paste in the suggestions
     `Body 7pt` and `7pt`, and clean the result, you get `<para Body><char 7pt>One</char>`. Cleaning
     the original again gives `<para Body 7pt>One`.
   - With `--adopt`, three lines of `<size 18><weight bold>Big sale</weight></size>` each become
     `<para Body 18pt><char Strong>Big sale</char>`, since the new style leaves the bold to Strong.
   - With Legal and Fine both at size 7, one space after `<size 7>Prices may vary.</size>` leaves the
     line in Body and Fine.
3. **`> both 2> both` loses copy, and exits with 0.** The report overwrote the first five lines of
   the cleaned flyer, and part of the sixth. README.md warns of it.
4. **A mistyped option can write into a copy.** `-s house ad --snpa all 2>> ad` adds the complaint to
   the end of `ad`. README.md warns of it.
5. **`--adopt` can make a slip a house size.** Six lines at size 7 and three at 7.1 adopt both
   `Body 7pt` and `Body 7.1pt`, with no warning, since near matches go by your sheet alone.
6. **A byte order mark in the middle of a copy counts as a character,** as after `cat ad1 ad2`. A
   hand-formatted Subhead just after it stays in Body, with Strong and two overrides. A `<para>` tag
   just after it is refused as coming after the line's text, though there's none to be seen.
