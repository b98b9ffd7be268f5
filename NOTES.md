# Notes

## Open questions
- **Which tag language does the copy come in?** SPEC.md names none, so the program has a small one
  of its own, and a style sheet format to match. It doesn't read any layout program's export.
- **What should happen to tags other than font, size, weight and color?** They're refused, since
  there's no telling what they do to a character's appearance.
- **How are overrides counted?** One for each attribute of each stretch that its styles get wrong,
  however long the stretch is. Counting characters, or tags, would sometimes pick other styles.

## Rules that always hold
1. Every character comes out as it went in, with exactly the font, size, weight and color it had.
2. No other choice of house styles would need fewer overrides.
3. When styles fit equally well, the one that I already applied is kept.
4. A near match to a house color or size is reported. It's changed only if I ask, and then only to
   the nearest house value.
5. A suggested style is for an exception that really recurs, and adding it to the sheet really
   saves overrides.
6. My copy and my style sheet are never overwritten, and I never get half an output file.
