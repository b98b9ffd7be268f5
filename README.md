# styleclean

styleclean is a command for an art department that receives advertising copy cluttered with manual
formatting tags. It replaces those tags with named styles from your house style sheet. Every
character and blank line keeps exactly the font, size, weight and color that it had.

It also reports sizes and colors that nearly match a house value, and changes them only if you ask.
It suggests new styles for exceptions that keep recurring. It can clean a whole campaign at once,
and adopt those suggestions as it goes.

## Cleaning an ad

Run each example from the top of this project. First build the command:

    stet release -o out/styleclean

Then clean [the sample flyer](examples/flyer.txt) with [the sample sheet](examples/house.styles).
Here, `--snap colors` asks it to correct any color that's nearly a house color.

    out/styleclean --styles examples/house.styles examples/flyer.txt --snap colors

The cleaned copy goes to standard output, unless you name a file for it with `--out`:

    <para Headline>Summer Sale
    <para Subhead><size 13.9>This weekend only</size>
    <para Body>Peaches, <char Price>$2</char> a pound
    <para Body>Cherries, <char Price>$4</char> a pound
    <para Body><size 7>While supplies last.</size>
    <para Body><size 7>Limit <char Strong>two</char> per customer.</size>
    <para Body><size 7>Prices may vary by store.</size>

The report goes to standard error:

    Overrides: 17 before, 6 after.
    Not changed: size 13.9 is near 14 (line 2).
    Changed: color #C9112E is now Brand Red (line 4).

    Suggested styles, to add to the sheet:

    # For 3 paragraphs (lines 5, 6, 7).
    [paragraph Body 7pt]
    based on = Body
    size = 7

A *stretch* is all the neighboring characters of a paragraph that look the same. It has one
*override* for each attribute that its styles don't get right. The command picks the styles that
need the fewest overrides.

You can paste the suggestions at the end of the sheet as they are. Don't put one first, since a line
that names no style is read in the sheet's first paragraph style.

## Tagged copy

Each line is a paragraph.

| Tag | Meaning |
|-|-|
| `<para Headline>` | The line's paragraph style, before its text. Without it, a line is read in the sheet's first. |
| `<char Price>…</char>` | A character style. Inside another, it replaces that one. |
| `<font Gill Sans>…</font>` | A font. |
| `<size 10.5>…</size>` | A size in points. |
| `<weight bold>…</weight>` | thin, extralight, light, regular, medium, semibold, bold, extrabold or black, which are 100 to 900, or any number from 1 to 1000. |
| `<color Brand Red>…</color>` | A house color, `#C8102E`, `#F00` or `cmyk(0, 100, 80, 5)`. |
| `<<` | A less-than sign. |

A manual tag beats the character style, which beats the paragraph style. Tags may nest, overlap and
run on into later lines, and a closing tag ends the latest open tag of its kind. A tag that's
unknown or never closed is refused, with its line and column.

## The style sheet

[examples/house.styles](examples/house.styles) shows the whole format: a `[colors]` section, and a
`[paragraph NAME]` or `[character NAME]` section for each style. A style may set `font`, `size`,
`weight` and `color`, and be `based on` another style of its kind. A paragraph style has to set or
inherit all four. A line that starts with `#` is a comment.

A comment needs a line of its own. So a font's name can't have `#` as a word on its own, with a
space, a tab or an end of the name on each side. That's refused with its place and exit code 1, in
the sheet and in a `<font>` tag alike. `Caslon #540` is a good name, and `Garamond #body` is still
read as a name too.

The house sizes and colors are the named colors, and every size and color that a style sets.

## Options

| Option | What it does |
|-|-|
| `-s`, `--styles SHEET` | Names the house style sheet. It's required. |
| `-o`, `--out FILE` | Saves the cleaned copy, all or nothing. It can't be one of the inputs, or the file that the report goes to. |
| `--out-dir FOLDER` | Saves each cleaned copy there under its own file name, and makes the folder if it's missing. Several copies need it. It can't go with `--out`. |
| `--adopt FILE` | Adopts the suggested styles, and saves the new sheet there. |
| `--snap WHAT` | Changes near matches: `all`, `sizes`, `colors`, or one value from the report, such as `13.9` or `'#C9112E'`. It can be repeated. |
| `--size-within POINTS` | How far from a house size is near. The default is 0.5. |
| `--color-within PERCENT` | How far from a house color is near, in every channel or ink. The default is 3. |
| `--suggest-at USES` | How many uses earn an exception a suggested style. The default is 3. |

Only `--snap` can be repeated. Any other of these that's given twice, even with the same value, makes
a command line that can't be understood. The command names it, exits with 2, and saves nothing.

The exit code is 0 on success, 1 for a mistake in a copy or the sheet, 2 for a wrong option or
redirection or a file that can't be read as UTF-8, and 3 if an output or the report can't be
written. The report comes last, so the files may be saved without it. It's 141 if the copy is piped
to a closed reader.

## Campaigns

To clean several copies at once, name a folder for them. This cleans
[three sample ads](examples/campaign), and adopts the styles that they suggest:

    out/styleclean -s examples/house.styles examples/campaign/* --out-dir clean --adopt clean/new.styles

It saves the sheet `clean/new.styles`, and then `clean/ad1.txt`, `clean/ad2.txt` and
`clean/ad3.txt`. The report lists what was adopted, and would suggest anything that still recurred:

    Overrides: 19 before, 1 after.
    Adopted: paragraph Body 7pt.
    Adopted: character Price Futura 18pt.

Each copy is read on its own. There's one report, as if the copies followed one another. Its counts
are totals, and its places name the copies, as in `(ad1.txt lines 2, 5; ad3.txt line 1)`.

`--adopt` works with one copy too. The new sheet is yours, byte for byte, and then a section for
each style that the run would have suggested without `--adopt`. It leaves out a suggestion that
holds a near match, and then any that no cleaned copy would use. The copies are cleaned with the new
sheet, but near matches and `--snap` go by yours alone.

**`--adopt` replaces its file, from this run alone.** A run can't know which other ads you still
use. So if you clean just the first ad again with the same `--adopt`, the new sheet can lose styles
that the second needs, with no warning. To redo one ad safely, use the new sheet and no `--adopt`:

    out/styleclean -s clean/new.styles examples/campaign/ad1.txt --out-dir clean

That leaves the new sheet as it is, and reports:

    Overrides: 5 before, 0 after.

The adopted sizes and colors then count as house values, for near matches and `--snap`.

### How long it takes

The time grows with the number of stretches and the number of styles. These times are for 500 ads of
400 untagged lines each, with a sheet of one style, on four cores.

| What's on each line | Styles adopted | Time | Memory |
|-|-|-|-|
| One exception, as in [test/large_campaign.sh](test/large_campaign.sh) | No `--adopt` | 1 second | 300 MB |
| The same | 1,000 | 2 seconds | 450 MB |
| Three exceptions, with plain text between them | No `--adopt` | 2 seconds | 1 GB |
| The same | 4,800 character styles | 25 seconds | 1.4 GB |
| Mostly three exceptions, and no plain text, as in [slow/varied_campaign.sh](slow/varied_campaign.sh) | 2,400 paragraph and 1,600 character styles | About a minute | 700 MB |

Your copy and your machine will differ. The owner's own 500 ads of 400 lines, with three exceptions
on each line, took about 50 seconds to adopt 4,800 styles.

## How styles are chosen

A line gets a paragraph style that needs the fewest overrides. If it has a `<para>` tag, it keeps
that style unless another needs fewer.

### Lines with no `<para>` tag

Nobody chose such a line's paragraph style, so the sheet's first only decides how it looks, and what
the report counts as "before". The line gets the paragraph style with:

1. the fewest overrides;
2. then the fewest characters that lose a character style that you applied, whether it's replaced or
   dropped;
3. then the fewest characters in character styles.

For example, [examples/callout.styles](examples/callout.styles) has a bold paragraph style Callout
and a regular character style Plain, and [examples/untagged.txt](examples/untagged.txt) has these
lines:

    <weight bold>Everything must go</weight> now
    Come and get it <weight bold>now</weight>

Clean them with this command:

    out/styleclean -s examples/callout.styles examples/untagged.txt

Each line gets the paragraph style that suits most of its characters, and the report follows them:

    <para Callout>Everything must go<char Plain> now</char>
    <para Body>Come and get it <char Strong>now</char>
    Overrides: 2 before, 0 after.

A character is one Unicode code point, so a space and `é` are one each. So are `<<` and a blank line.
Looks are taken after `--snap`, and with `--adopt` the adopted styles take part like any other. A
character style that you applied is kept if it fits as well as any under the paragraph style that
the line gets, and its characters count. So the line keeps every one, whenever some choice of styles
with the fewest overrides would.

If several paragraph styles are still level, the sheet's first wins if it's among them. Otherwise
it's the one that changes the fewest character styles, and then the earliest in the sheet.

### Blank lines

A *blank line* has a line ending and no characters. It has the look and character style that a
character would have just after the line's last opening tag, not counting `<para>`, or at the line's
end if it has no such tag. So `<size 36></size>` is a 36-point spacer, and a blank line inside small
print is small too. It's one stretch, and is treated like any other. It's written as a line of one
character would be, without the character, but is left bare if it needs no tags and has the sheet's
first paragraph style. Tags around nothing are dropped on a line that has text, and after the copy's
last line ending.

## Keeping your files safe

Nothing is saved, not even the folder, if an input is bad, if an output would be an input, or if two
outputs would be one file, by any name. So `a/ad` and `b/ad` can't be cleaned together. Each file is
saved whole or not at all. If one can't be, the command stops with 3, and those already saved stay.
On a disk that ignores case, two new files such as `Ad` and `ad` are only caught in that way, after
the first.

The command may read any file, so an input can be a link to a shared drive. It may only write its
outputs, and can't save through a link that's in the output folder and leads out of it.

### Redirections

Standard output can't be one of the inputs either. But after `> copy.txt`, the shell empties that
file before the command starts, and the command can only complain.

If standard error is any copy or the sheet, by any name, the command exits with 2 and writes nothing
anywhere, whatever else is wrong. It's silent because a message would go into that very file.
Terminals, pipes and `/dev/null` don't count. There are limits:
- After `2> copy.txt`, the shell empties the file before the command starts.
- A command line that can't be understood may still be complained of, and `--help` is printed
  wherever it's sent.

So that the report isn't lost, `-o clean 2> clean` is refused with a message and exit code 2, and
nothing is saved. The same goes for every other saved file. To get the cleaned copy and the report
in one file, write `> both 2>&1`. With `> both 2> both`, one overwrites the other, and the command
can't tell.

### Files that change during a run

The command checks that no output is an input twice: before it reads anything, and when the cleaning
ends, just before its first save. Saving an input anew, at any moment, doesn't get a run past that
refusal, and a link that has appeared by the second check is caught too. A valid run still succeeds
if an input or an old output is replaced meanwhile. There are limits:
- A link that appears or changes after the cleaning ends, while the files are being saved, may be
  followed, even to one of your inputs.
- The checks go by the paths that you gave. If you move an input away, to where an output will go,
  it's replaced like any old output.

## How sure it is

The compiler proves some rules for every input. The program checks a few more each time that it
runs. The rest are only tested, on examples and on made-up copy.

### What is proved

**These rules about cleaning** hold for any sheet and any copies, once they've been read. With
`--adopt`, "styles" means those of the new sheet, and "house values" still means those of your own.
- Every character, line ending and byte order mark stays. With no `--snap`, so does every look.
- Every blank line has a look, and these rules treat it as one character.
- No other choice of paragraph and character styles would need fewer overrides.
- A line that has a `<para>` tag keeps that style unless another needs fewer overrides.
- A character style that you applied is kept unless another, or none, needs fewer overrides under
  the paragraph style that the line ends up with.
- Of the paragraph styles that need the fewest overrides, a line with no `<para>` tag gets one where
  the fewest characters lose an applied character style, and then the fewest are left in character
  styles. The sheet's first wins if it's among those.
- Such a line keeps every character style that you applied, whenever some choice of styles with the
  fewest overrides would.
- If such a line has no character style, and looks throughout just like one of the paragraph styles,
  it gets such a style, and needs no character style and no override.
- With `--snap`, a size or a color changes exactly when it was asked for, isn't a house one, and has
  a single nearest house value within the tolerance. It then becomes that value. Fonts and weights
  never change.
- Every near match is found, with its nearest house values. Each has a line in the report, which
  truly starts with "Changed" or "Not changed".
- No style is suggested with fewer uses listed than `--suggest-at` asks for.
- The new sheet starts with yours, byte for byte, and adopting never leaves more overrides.
- Choosing the styles a second time changes none of them.
- Inheritance gives a style what it sets itself, and the rest from the style that it's based on.
- A character style beats the paragraph style in just the attributes that it sets.
- A style's name, in a tag or after `based on`, only finds a style with exactly that name.

**These rules about your files** cover which saves the command asks for, and when.
- The command cleans the files that were named, with the options that were given.
- It saves only the outputs, and makes only the `--out-dir` folder and any missing above it. It does
  neither until every input has been read and cleaned.
- After the cleaning, and before any save, it checks that no output is an input or another output.
  Standard output may be an input if it's a terminal, a pipe or a device.
- Once the command line is understood, it writes no report or message if the system says that
  standard error is a copy or the sheet. If the system can't tell, it goes ahead.
- In the same way, it doesn't save over the file that the report goes to. A stream such as
  `/dev/stdout` may share that file.
- The new sheet is saved before any copy, and nothing is saved after a save that failed.
- If cleaning ends with exit code 0, every save succeeded and the whole report was written. If the
  copy goes to standard output, exactly the cleaned copy was printed. After `> both 2> both`, one
  can still overwrite the other.

### What is checked on every run

Each cleaned copy is read back before it's written, and has to have the intended characters, blank
lines, looks and styles. The new sheet is read back too, and has to have all your colors and styles
just as they were. If not, the program stops and writes nothing. Turning the result into text isn't
proved, so the rules about cleaning hold for that text because of these checks.

### What is only tested

- **Reading.** Neither the proofs nor the checks can notice a copy, a sheet or an option that's
  misread. Tests cover what each spelling of a size, a weight or a color means, which tags apply to
  a character or a blank line, and whether a line has a `<para>` tag. They also cover that what a
  style inherits goes to the right name in the sheet.
- **Ties.** Tests cover every tie between styles that the proved rules leave open.
- **Writing.** Tests show that needless tags are left out, that the read-back check never has to
  stop a run, and that a saved copy comes back byte for byte from a second run.
- **The report.** Tests cover its counts of overrides, the rest of each line about a near match, and
  all its other words.
- **Suggestions.** Tests cover which styles are suggested or adopted, and that any are at all. They
  show that a suggestion's uses are real, and that it saves overrides.
- **Saving.** Tests cover what a saved file holds, and its name and place in the `--out-dir` folder.
  They show that a crash or a failing disk leaves no half-written file.
- **Telling files apart.** Tests cover working out where a path leads, and so that saving an input
  anew can't fool the check. They also cover the check at the start, the one for two new names that
  differ only in case, which paths are streams, and that the silent exit has code 2.

The tests make up style sheets and cluttered copy, and compare the looks, styles, counts, near
matches, suggestions and adopted styles with an independent model.

## Working on the program

Start at `run` in [src/main.stet](src/main.stet), which lists the steps of a run, and then read
[src/clean.stet](src/clean.stet), which does the cleaning. [NOTES.md](NOTES.md) has the rules that
must always hold, and the smaller ones that this page leaves out.

The claims take their terms from src/fit_rules.stet and src/file_rules.stet. The tests of the whole
command are in src/end_to_end/, and the scripts in test/ try the built program. To check a change,
run `stet prove --thorough`, and then `stet test --thorough --scripts`.
