# styleclean

Replaces piles of manual formatting in tagged advertising copy with named styles from a house style
sheet. Every character and blank line keeps exactly the font, size, weight and color that it had. It
also reports near matches to house sizes and colors, and suggests styles for exceptions that keep
recurring.

## Running it

Build it with `stet release -o out/styleclean`, and try it on [the sample flyer](examples/flyer.txt):

    out/styleclean --styles examples/house.styles examples/flyer.txt --snap colors

The cleaned copy goes to standard output:

    <para Headline>Summer Sale
    <para Subhead><size 13.9>This weekend only</size>
    <para Body>Peaches, <char Price>$2</char> a pound
    <para Body>Cherries, <char Price>$4</char> a pound
    <para Body><size 7>While supplies last.</size>
    <para Body><size 7>Limit <char Strong>two</char> per customer.</size>
    <para Body><size 7>Prices may vary by store.</size>

The report goes to standard error. Its suggestions can be pasted at the end of the sheet as they are.
Don't put one first, since untagged lines have the sheet's first paragraph style.

    Overrides: 17 before, 6 after.
    Not changed: size 13.9 is near 14 (line 2).
    Changed: color #C9112E is now Brand Red (line 4).

    Suggested styles, to add to the sheet:

    # For 3 paragraphs (lines 5, 6, 7).
    [paragraph Body 7pt]
    based on = Body
    size = 7

A *stretch* is all the neighboring characters of a paragraph that look the same. It has one
*override* for each attribute that its styles don't get right.

| Option | What it does |
|-|-|
| `-s`, `--styles SHEET` | Names the house style sheet. It's required. |
| `-o`, `--out FILE` | Saves the cleaned copy, all or nothing. It can't be one of the inputs, or the file that the report goes to. |
| `--snap WHAT` | Changes near matches: `all`, `sizes`, `colors`, or one value from the report, such as `13.9` or `'#C9112E'`. It can be repeated. |
| `--size-within POINTS` | How far from a house size is near. The default is 0.5. |
| `--color-within PERCENT` | How far from a house color is near, in every channel or ink. The default is 3. |
| `--suggest-at USES` | How many uses earn an exception a suggested style. The default is 3. |

Standard output can't be one of the inputs either. But after `> copy.txt`, the shell empties that
file before the command starts, and the command can only complain.

If standard error is the copy or the sheet, by any name, the command exits with 2 and writes nothing
anywhere, whatever else is wrong. It's silent because a message would go into that very file.
Terminals, pipes and `/dev/null` don't count. There are limits:
- After `2> copy.txt`, the shell empties the file before the command starts.
- A command line that can't be understood may still be complained of, and `--help` is printed
  wherever it's sent.

So that the report isn't lost, `-o clean 2> clean` is refused with a message and exit code 2, and
nothing is saved. To get the cleaned copy and the report in one file, write `> both 2>&1`. With
`> both 2> both`, one overwrites the other, and the command can't tell.

The exit code is 0 on success, 1 for a mistake in the copy or the sheet, 2 for a wrong option or
redirection or a file that can't be read as UTF-8, and 3 if the cleaned copy or the report can't be
written. The report comes last, so the copy may be saved without it. It's 141 if the copy is piped
to a closed reader.

## Tagged copy

Each line is a paragraph.

| Tag | Meaning |
|-|-|
| `<para Headline>` | The line's paragraph style, before its text. Without it, a line has the sheet's first. |
| `<char Price>…</char>` | A character style. Inside another, it replaces that one. |
| `<font Gill Sans>…</font>` | A font. |
| `<size 10.5>…</size>` | A size in points. |
| `<weight bold>…</weight>` | thin, extralight, light, regular, medium, semibold, bold, extrabold or black, which are 100 to 900, or any number from 1 to 1000. |
| `<color Brand Red>…</color>` | A house color, `#C8102E`, `#F00` or `cmyk(0, 100, 80, 5)`. |
| `<<` | A less-than sign. |

A manual tag beats the character style, which beats the paragraph style. Tags may nest, overlap and
run on into later lines, and a closing tag ends the latest open tag of its kind. A tag that's
unknown or never closed is refused, with its line and column.

A *blank line* has a line ending and no characters. It has the look and character style that a
character would have just after the line's last opening tag, not counting `<para>`, or at the line's
end if it has no such tag. So `<size 36></size>` is a 36-point spacer, and a blank line inside small
print is small too. It's one stretch, and is treated like any other. It's written as a line of one
character would be, without the character, but is left bare if it needs no tags and has the sheet's
first paragraph style. Tags around nothing are dropped on a line that has text, and after the copy's
last line ending.

## The style sheet

[examples/house.styles](examples/house.styles) shows the whole format: a `[colors]` section, and a
`[paragraph NAME]` or `[character NAME]` section for each style. A style may set `font`, `size`,
`weight` and `color`, and be `based on` another style of its kind. A paragraph style has to set or
inherit all four. A line that starts with `#` is a comment.

The house sizes and colors are the named colors, and every size and color that a style sets.

## How sure it is

**Proved,** for any sheet and any copy, once they've been read:
- Every character, line ending and byte order mark stays. With no `--snap`, so does every look.
- Every blank line has a look, and the other rules in this list cover it as they do a character.
- No other choice of paragraph and character styles would need fewer overrides, counting one for
  each attribute of each stretch that its styles get wrong. An applied style only gives way to one
  that needs strictly fewer.
- With `--snap`, a size or a color changes exactly when it was asked for, isn't a house one, and has
  a single nearest house value within the tolerance. It then becomes that value. Fonts and weights
  never change.
- The report has a line for every near match, to a named color or to any style's size or color, and
  it says truly whether that value was changed. The near matches, their nearest house values and
  their line numbers are found exactly. Spelling them out in the report is only tested.
- A suggestion is listed with at least as many uses as `--suggest-at` asks for. That those uses are
  real, that the style saves overrides, and that anything is suggested at all, are only tested.

These are proved too:
- Working out inheritance gives a style what it sets itself, and the rest from the style that it's
  based on. That each named style in the sheet ends up with that result is only tested.
- A character style beats the paragraph style in just the attributes that it sets. Looking a style
  up, for a tag or for `based on`, only finds one with exactly that name.
- The command cleans the files that were named, with the options that were given. Reading the
  options is only tested.
- The only file that it writes is the output, after asking the system whether that's one of the
  inputs. That goes for standard output too.
- Once the command line is understood, it writes no report or message without first asking the
  system whether standard error is the copy or the sheet, and none if it's told so. If the system
  can't tell, it goes ahead. That the silent exit has code 2 is only tested.
- It asks the same of `--out`, and doesn't save over the file that the report goes to. A stream such
  as `/dev/stdout` is let off, and telling which paths are streams is only tested.
- If cleaning ends with exit code 0, the whole report was written, and with no `--out`, exactly the
  cleaned copy was printed. What a saved file holds, and that a save is all or nothing, are only
  tested.

**Checked on every run:** the cleaned copy is read back before it's written, and has to have the
intended characters, blank lines, looks and styles. If it doesn't, the program stops and writes
nothing. That check, and no proof of the writer, is what carries the rules above over to the written
text. It uses the same reader as the input, so it can't notice a tag or a sheet that's misread.

**Only tested:**
- Reading the copy and the sheet, including what each spelling of a size, a weight or a color means,
  and which tags apply to a character or a blank line.
- That the writer leaves out needless tags, and that the read-back check never has to stop it.
- Ties between styles that weren't applied, and the report's counts of overrides.
- Which styles are suggested, and the rest of the report.

The tests make up style sheets and cluttered copy, and compare the looks, styles, counts, near
matches and suggestions with an independent model. They also check that cleaning twice changes
nothing more, and that a crash or a failing disk leaves no half-written file.

A catalog of 20,000 paragraphs takes about a second against 50 styles of each kind, and 13 seconds
against 200 of each, since every pair of styles is tried.
