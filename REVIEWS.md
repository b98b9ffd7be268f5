# Reviews

## 2027-01-08, after the rule for lines with no `<para>` tag

**No bug found.**

### What was tried
- 8,000 made-up sheets and copies against a fresh model, with and without `--adopt`: looks, styles,
  ties, the "after" count, and cleaning twice. Each of their 8,200 suggestions, pasted in alone,
  saved at least one override for each use that it listed.
- Odd spellings of sizes, weights and colors, text that looks like tags, odd font and file names,
  mixed line endings, a copy cut short, an empty one, and two joined together.
- Links into and out of the output folder, shared descriptors, slow pipes, a full disk, the command
  piped into itself, six runs into one folder at once, and runs that were killed.
- A million lines, one line of 800,000 stretches, 200,000 nested tags, 5,000 ads, 3,000 adopted
  styles, and inheritance 5,000 deep. None took over 4 seconds or 900 MB.

### For the owner to decide
Each of these follows the rules as they're written, but could hurt. The sheet is
examples/house.styles.

1. **An untagged line can lose a character style that you applied, with no override saved.** Add a
   character style Kicker, of size 12 and bold. `<char Kicker><size 14>Sale</size></char>` comes out
   as `<para Subhead><font Garamond>Sale</font>`, with one override before and one after. The ticket
   asks for the fewest characters in character styles, but SPEC.md keeps the applied style in a tie.
   It also sits oddly with NOTES.md's first question: `<char Fine>Prices may vary.</char>` does keep
   Fine, though Legal would fit it exactly. Which should win?
2. **Whole lines can still end up in a character style,** which is what the ticket complained of.
   - Cleaning tags every line. So if you clean `<size 7>One</size>`, paste in the suggestions
     `Body 7pt` and `7pt`, and clean the result, you get `<para Body><char 7pt>One</char>`. Cleaning
     the original again gives `<para Body 7pt>One`.
   - With `--adopt`, three lines of `<size 18><weight bold>Big sale</weight></size>` each become
     `<para Body 18pt><char Strong>Big sale</char>`, since the new style leaves the bold to Strong.
   - With Legal and Fine both at size 7, one space after `<size 7>Prices may vary.</size>` leaves the
     line in Body and Fine.
3. **`> both 2> both` loses copy, and exits with 0.** The report overwrote the first five lines of
   the cleaned flyer, and part of the sixth. README.md warns of it.
4. **A mistyped option can write into a copy.** `-s house ad --snpa all 2>> ad` adds the complaint to
   the end of `ad`. README.md warns of it.
5. **`--adopt` can make a slip a house size.** Six lines at size 7 and three at 7.1 adopt both
   `Body 7pt` and `Body 7.1pt`, with no warning, since near matches go by your sheet alone.
6. **A byte order mark in the middle of a copy counts as a character,** as after `cat ad1 ad2`. A
   hand-formatted Subhead just after it stays in Body, with Strong and two overrides. A `<para>` tag
   just after it is refused as coming after the line's text, though there's none to be seen.

## 2027-01-08, a second look at the same program

**One bug found.** The sheet below is examples/house.styles.

### Bug: an input that's replaced during the run can be overwritten

    mkdir ads; echo '<size 13.9>Old</size>' > ads/ad
    styleclean -s house <(sleep 1; sed -i s/Old/New/ ads/ad) ads/ad --out-dir ads --snap all

The first copy stands for a slow drive. `sed -i` stands for an editor or a sync program that saves
by renaming a new file over the old one.

- **The right answer** is exit 2, "would overwrite an input", and nothing saved, since `ads/ad` is
  both an input and an output. NOTES.md's rule 6 says that no copy or sheet is ever written to, and
  README.md lists the check as proved. Without the `sed`, the run is refused.
- **What it did:** it exited with 0, and `ads/ad` became `<para Body><size 14>New</size>`. The
  original, with its 13.9, is gone.
- **It's rare.** It takes a command that ought to be refused, and a save at the wrong moment. The
  one above fails every time. With 500 ordinary ads and no pipe, one of seven timed saves did it.
- The sheet was overwritten in the same way, with `-s house --adopt house` and 500 ads. So was a
  copy, with `--out-dir clean`, when `clean` became a link to `ads` during the run.

### What else was tried
- 3,000 made-up campaigns against a fresh model, at the edges of the tolerances and with each kind
  of `--snap`: looks, both counts, near matches and their places, and which styles are adopted. Their
  suggestions, pasted in all together, saved at least one override for each use.
- About 100 command lines: forms of the options, paths with `..`, very long and non-UTF-8 names,
  links within the output folder, file modes, and closed streams. Also sockets and non-blocking pipes.
- The sheet cut short at every byte, 10,000 runs with stray marks and invisible characters, and the
  largest numbers. Nothing panicked.
- An input, an output and the output folder replaced during a valid run, which did no harm.
- A sheet of 3,000 named colors. 500 ads took 3 seconds, and 14 with `--snap all`.

### More for the owner to decide
7. **Cleaning one ad again can drop the styles that the others need.** Clean three ads of
   `<size 7>Legal</size>` with `--out-dir clean --adopt new`, and then only `ad1` in the same way.
   `new` loses `Body 7pt` with no warning, and `clean/ad2` can't be read with it any more.
8. **A comment after a font's name changes the house font,** as NOTES.md says. With
   `font = Garamond  # body face`, Body's font is all of that, with no warning. Each
   `<font Garamond>` is then an override, and `--adopt` makes a style `Body Garamond`.
9. **Some slips aren't reported, and get adopted.** Three lines in `futura`, or in `Garamond` with a
   no-break space after it, get a style of their own. So do three in RGB `#000`, though the house
   black is CMYK.
10. **Adopting can be slower than README.md's 20 seconds for 5,000 styles.** 500 ads of 400 lines,
    mostly of three stretches drawn from 20 fonts, 20 sizes and 6 colors, adopted 4,800 in 77
    seconds. With 8 fonts it was 1,920 in 29 seconds, or 92 as one joined copy. Is real copy ever
    that varied?
11. **A second `-s` silently replaces the first,** which then isn't guarded as an input. So
    `-s house -s other ad -o house` overwrites `house`.
