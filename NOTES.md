# Notes

## Open questions
None.

## Rules that always hold
1. Every character and every blank line comes out as it went in, with exactly the font, size, weight
   and color it had, apart from near matches that I asked to change.
2. No other choice of house styles would need fewer overrides.
3. When styles fit equally well, the one that I already applied is kept. A line with no `<para>` tag
   has no applied paragraph style.
4. A near match to a house color or size is reported. It's changed only if I ask, and then only to
   the nearest house value.
5. A suggested style is for an exception that really recurs, and adding it to the sheet really
   saves overrides.
6. Once it has understood the command line, the program never writes a byte to any of my copies or
   to my sheet, even if I save one anew during the run. Bad input saves nothing, and I never get
   half an output file.
7. If a cleaned copy, the new sheet or the report is lost, the command fails.
8. Adopting never changes how anything looks, never alters one of my styles, and never leaves more
   overrides than the same run without it.
9. Cleaning a saved copy again with the saved sheet, and no `--snap`, gives it back unchanged.
10. A line with no `<para>` tag that's formatted wholly by hand, and looks throughout just like one
    of my paragraph styles, comes out in such a style with no other tags.
11. The rule for lines with no `<para>` tag never changes how a tagged line comes out with the same
    sheet.
12. A line with no `<para>` tag keeps every character style that I applied, whenever some choice of
    styles with the fewest overrides would.

## Other rules
The owner has decided these:
- The program keeps its own tag language, and refuses tags that it doesn't know. It doesn't read any
  layout program's export.
- An override is one attribute of one stretch, however long, even where that leaves more tags. So
  `<size 24>a<size 7>b</size>c</size>` comes out with three.
- A suggested style does away with a whole exception, which is all that a stretch overrides. Part of
  one earns nothing, so Didot at four different sizes gets no suggestion.
- Only the channel or ink that differs most decides which color is nearest. A tie is reported and
  never changed, so #666464 stays if #646464 and #686666 are both house colors.
- The program may read any file, so that an input can be a link to a shared drive wherever the
  output folder is. It may only write its outputs.
- Several copies are each read on their own, and get one report, as if they followed one another.
- `--adopt` takes the run's suggestions in one round, apart from those that hold a near match, and
  then those that no cleaned copy would use. Near matches and `--snap` go by my sheet alone.
- `--adopt` replaces its file, from this run alone, since a run can't know which ads I still use.
- No output can be an input or another output, by any name. The new sheet is saved first, and a file
  that can't be saved stops the run.
- A save can't go through a link that's in the output folder and leads out of it. That's exit 3, even
  for `--adopt`.
- Of the paragraph styles that need the fewest overrides, a line with no `<para>` tag gets the one
  where the fewest characters lose an applied character style, whether it's replaced or dropped,
  and then the one that leaves the fewest in character styles. A character is one code point, and
  `<<` and a blank line are one each. Looks are taken after `--snap`, and adopted styles take part
  like any other.
- If that leaves several, the sheet's first wins if it's among them. Otherwise it's a tie between
  new paragraph styles, as below.

The rest are the program's own:
- The applied paragraph style is kept in a tie even if another would need fewer character styles.
  Text with no character style keeps none in a tie.
- An applied character style is judged under the paragraph style that the line ends up with. It
  gives way if another, or none, fits strictly better there.
- Between new paragraph styles that fit equally well, the one that changes the fewest character
  styles wins. Between new character styles, no style wins, and then the one that sets the least.
  After that, the earlier in the sheet wins.
- In that tie, a change of character style counts once for neighboring characters that have the same
  look and the same applied style. Looks are taken after `--snap`.
- In the report's count of overrides, a stretch that's tagged in several ways counts as its most
  cluttered part.
- Spaces are characters too, and keep their formatting. A line of spaces isn't blank.
- A blank line's look is worked out under the line's own paragraph style, even if `<para>` comes
  after its other tags.
- Names of fonts, styles and colors are compared exactly, so `futura` isn't `Futura`.
- The name of a style or a color may have `#` as a word on its own, though a font's can't.
- A size or an ink that needs more than six decimal places is refused, never rounded.
- An RGB color is never equal to, or near, a CMYK one.
- A color that has a house name is written by that name, or the first if it has several.
- A value that's equally near two house values is reported, and isn't changed even on request.
- `--snap` with a value that isn't a near match in any copy does nothing.
- Line endings (LF, CR LF or CR) and a byte order mark in the copy are kept. A sheet may have any of
  them too.
- No saved file can be standard error's file by any name, links included. But `/dev/stdout`,
  `/dev/stderr`, `/dev/fd/N` and a link straight to one are streams, so they can share its file.
- Two outputs can't share a pipe, a terminal or a device either.
- On a disk that ignores case, two new files such as `Ad` and `ad` only show as one once the first
  is saved. The run then stops with exit 3, and keeps the first.
- If an input is missing when the cleaning ends, as in the middle of a save, an output beside it
  whose name differs only in case is taken for it, on any disk.
- An input that's named through a link is guarded both where that led at the start, and where it
  leads when the cleaning ends.
- A link in the output folder is followed if it stays inside the folder.
- The output folder counts as an output. It's made before the new sheet is saved, so the sheet can
  go in it.
- If several inputs have mistakes, only the first is named.
- Adopted sections have no comments, and end their lines as my sheet's first line does.
- Each cleaned line with text names its paragraph style and closes its own tags. Neighboring
  stretches share a tag that they both need.
- An override that runs through enough whole paragraphs is suggested as a paragraph style, and any
  other as a character style. A suggestion that holds a near match says so.
- A suggestion's uses are the exceptions that it would do away with, whichever styles they have now.
  One that several suggestions would fit counts only for the one that fits the most. Exceptions that
  would make the same style get one suggestion, which is based on the style of the first.
