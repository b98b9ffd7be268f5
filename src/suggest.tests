import ./clutter { Step, cluttered }
import ./copy_reader
import ./fit
import ./report
import ./samples { house, one_copy }

fn restyled(styles: Sheet, text: Str) -> List<Paragraph> {
  fit.restyle_all(styles, copy_reader.parse(styles, text)).paragraphs
}

fn suggested(text: Str, more_styles: Str = "") -> List<Text> {
  styles = house(more_styles)
  suggest(styles, restyled(styles, text), 3)
    .map(suggestion => report.suggestion(styles, one_copy(), suggestion, Set()))
}

test "an exception has to recur" {
  expect suggested("a<size 18>b</size>\n<size 7>c</size>\n".repeat(2)).is_empty()
}

test "recurring stretches get a character style" {
  expect suggested("a<char Price><size 18>b</size></char>".repeat(3))
    == ["# For 3 stretches (line 1).\n[character Price 18pt]\nbased on = Price\nsize = 18"]
}

test "recurring paragraphs get a paragraph style, and the most used style is first" {
  expect suggested("<size 7><font Didot>a</font>b<font Didot>c</font></size>\n".repeat(3)) == [
    "# For 6 stretches (lines 1, 2, 3).\n[character Didot]\nfont = Didot",
    "# For 3 paragraphs (lines 1, 2, 3).\n[paragraph Body 7pt]\nbased on = Body\nsize = 7",
  ]
}

test "a name that's taken isn't suggested" {
  expect suggested("a<size 18>b</size>".repeat(3), "[character 18pt]\nsize = 17")[0]
    .contains("[character 18pt (2)]")
}

test "two suggestions never have the same name" {
  both = "a<font Didot 18pt>b</font>c<font Didot><size 18>d</size></font>"
  expect suggested(both.repeat(3)).map(section => section.lines()[1])
    == ["[character Didot 18pt]", "[character Didot 18pt (2)]"]
}

test "a paragraph whose exception is too rare for a paragraph style counts as a stretch" {
  expect suggested("<size 7>a</size>\nb<size 7>c</size>\nd<size 7>e</size>")
    == ["# For 3 stretches (lines 1, 2, 3).\n[character 7pt]\nsize = 7"]
}

test "a look that recurs gets one suggestion, whichever styles it was tagged with" {
  (first, second) = each(
    ("a<char Price><color #00F>b</color></char>", "a<weight bold><color #00F>b</color></weight>"),
    ("<para Subhead>a<size 18>b</size>", "<para Subhead>a<char Strong><size 18>b</size></char>"),
    (
      "<para Subhead><size 7><color #00F>a</color></size>",
      "<para Headline><size 7><color #00F>a</color></size>",
    ),
  )
  times = each(2, 3)
  sections = suggested("{first}\n{second}\n".repeat(times))
  expect sections.size == 1
  expect sections[0].starts_with("# For {2 * times} ")

  // It's the style that would have been suggested if they'd all been tagged like the first.
  expect sections == suggested("{first}\n".repeat(2 * times))
}

test "a use only counts for a style that helps it without any other suggestion" {
  // Without the paragraph style, "Strong #0000FF" would trade b's color override for a size one.
  small = "<size 7>a</size><char Fine><color #00F>b</color></char>\n"
  text = "<size 7>a</size>\n".repeat(2)
    + small
    + "a<char Strong><color #00F>b</color></char>\n".repeat(3)
  expect suggested(text, "[character Fine]\nsize = 7\nweight = bold")
      .map(section => section.lines()[0])
    == ["# For 3 paragraphs (lines 1, 2, 3).", "# For 3 stretches (lines 4, 5, 6)."]
}

test "each suggestion can be added to the sheet, and saves an override for every use" (
  steps: List<Step>,
) {
  text = (cluttered(steps) + "\n").repeat(2)
  before = restyled(house(), text)
  overrides = report.override_count(house(), before)
  var sections = ""
  for suggestion in suggest(house(), before, 2) {
    section = report.suggestion(house(), one_copy(), suggestion, Set())
    grown = house(section)
    expect suggestion.lines.size >= 2
    expect report.override_count(grown, restyled(grown, text)) <= overrides - suggestion.lines.size
    sections += section + "\n"
  }

  // Everything in this copy recurs, so together the suggestions leave nothing to override.
  expect report.override_count(house(sections), restyled(house(sections), text)) == 0
}
