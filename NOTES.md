# Notes

## Open questions
None.

## Rules that always hold
1. Every character and every blank line comes out as it went in, with exactly the font, size, weight
   and color it had, apart from near matches that I asked to change. That holds with `--adopt` too.
2. No other choice of house styles would need fewer overrides.
3. When styles fit equally well, the one that I already applied is kept. A line with no `<para>` tag
   has no applied paragraph style, and keeps every character style that I applied, whenever some
   choice of styles with the fewest overrides would.
4. A near match to a house color or size is reported. It's changed only if I ask, and then only to
   the nearest house value.
5. A suggested style is for an exception that really recurs, and adding it to the sheet really
   saves overrides.
6. Once it has understood the command line, the program never writes a byte to any of my copies or
   to my sheet, even if I save one anew during the run. Bad input saves nothing, and I never get
   half an output file.
7. If a cleaned copy, the new sheet or the report is lost, the command fails.
8. Adopting never alters one of my styles, and never leaves more overrides than the same run without
   it.
9. Cleaning a saved copy again with the saved sheet, and no `--snap`, gives it back unchanged.
10. A line with no `<para>` tag that's formatted wholly by hand, and looks throughout just like one
    of my paragraph styles, comes out in such a style with no other tags.

## Other rules
The owner has decided these:
- The program doesn't read any layout program's export.
- Overrides are counted by stretch even where that leaves more tags. So
  `<size 24>a<size 7>b</size>c</size>` comes out with three.
- A suggested style does away with a whole exception, which is all that a stretch overrides. Part of
  one earns nothing, so Didot at four different sizes gets no suggestion.
- Only the channel or ink that differs most decides which color is nearest. A tie is reported and
  never changed, so #666464 stays if #646464 and #686666 are both house colors.
- A save through a link that leads out of the output folder is exit 3, even for `--adopt`.

The rest are the program's own.

**Choosing styles**
- If a tagged line has to leave its paragraph style and several others fit equally well, the one
  that changes the fewest character styles wins, and then the earliest in the sheet.
- In a tie between paragraph styles, a change of character style counts once for neighboring
  characters that have the same look and the same applied style. Looks are taken after `--snap`.
- Text with no character style keeps none in a tie. Between new character styles, no style wins,
  then the one that sets the least, and then the earliest in the sheet.

**Reading and writing**
- Spaces keep their formatting, and a line of spaces isn't blank.
- A blank line's look is worked out under the line's own paragraph style, even if `<para>` comes
  after its other tags.
- Names of fonts, styles and colors are compared exactly, so `futura` isn't `Futura`.
- The name of a style or a color may have `#` as a word on its own.
- A size or an ink that needs more than six decimal places is refused, never rounded.
- A copy or a sheet may end its lines with LF, CR LF or CR, and may start with a byte order mark.
- If several inputs have mistakes, only the first is named.
- A color that has a house name is written by that name, or the first if it has several.
- Each cleaned line with text names its paragraph style and closes its own tags. Neighboring
  stretches share a tag that they both need.
- Adopted sections have no comments, and end their lines as my sheet's first line does.

**The report**
- In the count of overrides, a stretch that's tagged in several ways counts as its most cluttered
  part.
- An RGB color is never equal to, or near, a CMYK one.
- A size that's equally near two house sizes is reported, and isn't changed even on request.
- `--snap` with a value that isn't a near match in any copy does nothing.
- An override that runs through enough whole paragraphs is suggested as a paragraph style, and any
  other as a character style. A suggestion that holds a near match says so.
- A suggestion's uses are the exceptions that it would do away with, whichever styles they have now.
  One that several suggestions would fit counts only for the one that fits the most. Exceptions that
  would make the same style get one suggestion, which is based on the style of the first.

**Files**
- No saved file can be standard error's file by any name, links included. But `/dev/stdout`,
  `/dev/stderr`, `/dev/fd/N` and a link straight to one are streams, so they can share its file.
- Two outputs can't share a pipe, a terminal or a device.
- If an input is missing when the cleaning ends, as in the middle of a save, an output beside it
  whose name differs only in case is taken for it, on any disk.
- An input that's named through a link is guarded both where that led at the start, and where it
  leads when the cleaning ends.
- A link in the output folder is followed if it stays inside the folder.
- The output folder counts as an output. It's made before the new sheet is saved, so the sheet can
  go in it.
