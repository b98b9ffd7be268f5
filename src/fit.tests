import ./clutter { Step, cluttered }
import ./copy_reader
import ./copy_writer
import ./model
import ./samples { bold_styles, house, house_text, small_styles }

// Names the best character style for the first run. Loud looks just like Strong.
fn character_style_for(text: Str) -> Text {
  styles = house("[character Loud]\nweight = bold\n[character Alert]\ncolor = Brand Red\n")
  paragraph = copy_reader.parse(styles, text).paragraphs[0]
  run = paragraph.runs[0]
  id = best_character_style(styles, paragraph.style, run.look, run.style) else return "no style"
  styles.character_styles[id].name
}

test "the character style that needs the fewest overrides is chosen" {
  expect character_style_for("<weight bold>a</weight>") == "Strong"
  expect character_style_for("<char Loud><color Brand Red>a</color></char>") == "Price"
  expect character_style_for("<char Strong><weight regular>a</weight></char>") == "no style"
}

test "a tie keeps the applied character style" {
  expect character_style_for("<char Loud>a</char>") == "Loud"
  expect character_style_for("<para Headline><char Price>a</char>") == "Price"
  expect character_style_for("<para Headline>a") == "no style"
}

test "a tie between new character styles goes to the plainer one" {
  expect character_style_for("<para Subhead><color Brand Red>a</color>") == "Alert"
}

fn restyled(text: Str, more_styles: Str = "") -> Text {
  styles = house(more_styles)
  copy_writer.write(styles, restyle_all(styles, copy_reader.parse(styles, text)))
}

test "a pile of tags becomes a paragraph style" {
  pile = "<font Futura><size 24><weight bold><color #C8102E>Sale</color></weight></size></font>"
  expect restyled(pile) == "<para Headline>Sale"
}

test "paragraph and character styles are chosen together" {
  // Subhead is closer by itself, but Body with two character styles needs no override at all.
  badge = "[character Badge]\nfont = Futura\nsize = 18\n"
  expect restyled(
    "<para Subhead><size 18><weight regular>a</weight>b</size>",
    badge + "[character Big]\nbased on = Badge\nweight = bold",
  ) == "<para Body><char Badge>a</char><char Big>b</char>"
}

test "a tie keeps the applied paragraph style" {
  expect restyled("<para Legal><size 7>a</size>", "[paragraph Legal]\nbased on = Body")
    == "<para Legal><size 7>a</size>"
}

test "a tie between new paragraph styles disturbs the fewest character styles" {
  lead = "[paragraph Lead]\nbased on = Body\nweight = bold"
  expect restyled("<para Subhead><font Garamond><size 10>a</size></font>", lead) == "<para Lead>a"
}

test "a full tie between new styles goes to the earlier in the sheet" {
  twins = "[paragraph Zed]\nbased on = Body\nsize = 7\n[paragraph Abe]\nbased on = Zed"
  expect restyled("<size 7>a</size>", twins) == "<para Zed>a"
  expect restyled("a<weight bold>b</weight>", "[character Loud]\nweight = bold")
    == "<para Body>a<char Strong>b</char>"
}

test "a tagged line keeps its paragraph style, though it's the sheet's first and all in Fine" {
  expect restyled("<para Body><size 7>a\n<para Body>\nb</size>", small_styles)
    == "<para Body><char Fine>a</char>\n<para Body><char Fine></char>\n<para Legal>b"
}

test "an untagged line takes fewer overrides over fewer characters in character styles" {
  expect restyled("<size 7>Small print</size><size 12>!</size>", small_styles)
    == "<para Legal>Small print<size 12>!</size>"
  expect restyled("<size 7>Small print</size>!", small_styles)
    == "<para Body><char Fine>Small print</char>!"
}

test "an untagged line keeps an applied character style, and its characters count" {
  expect restyled("<char Fine>ab</char>", small_styles) == "<para Body><char Fine>ab</char>"
  expect restyled("<char Fine>ab</char><size 7>c</size>", small_styles)
    == "<para Legal><char Fine>ab</char>c"
  expect restyled("<char Strong>ab</char><weight bold>c</weight>de", bold_styles)
    == "<para Body><char Strong>abc</char>de"
}

test "an applied character style that would be dropped doesn't count" {
  expect restyled("<char Price><color Ink>a</color></char>", bold_styles) == "<para Callout>a"
}

test "an untagged blank line keeps its character style in a tie" {
  blank = "<char Kicker><size 14></size></char>\n"
  expect restyled(blank, "[character Kicker]\nsize = 12\nweight = bold") == "<para Body>{blank}"
}

test "a character counts as one, however many bytes it has" {
  wide = each("é", "€", "🍑")
  expect restyled("<weight bold>{wide}</weight>a", bold_styles)
    == "<para Body><char Strong>{wide}</char>a"
  expect restyled("<weight bold>ab</weight>{wide}", bold_styles)
    == "<para Callout>ab<char Plain>{wide}</char>"
}

test "a stretch counts once, however many character styles it was tagged with" {
  styles = house()
  text = "<weight bold><size 9>a<char Strong>b</char>c</size></weight>"
  paragraph = copy_reader.parse(styles, text).paragraphs[0]
  expect Line(styles, paragraph).overrides(styles.default_style()) == 1
}

test "runs that end up alike are joined" {
  expect restyled("<char Strong>a</char><weight bold>b</weight>")
    == "<para Body><char Strong>ab</char>"
}

test "by the model, the look is the same, the styles are the best and ties are kept" (
  steps: List<Step>,
) {
  text = cluttered(steps)
  known = model.house(house_text())
  before = known.lines(text)
  after = known.lines(restyled(text))
  expect after.size == before.size
  for at, line in after {
    was = before[at]
    expect line.letters.map(letter => (letter.char, letter.values))
      == was.letters.map(letter => (letter.char, letter.values))
    total = known.fewest_for(was, line.style)
    expect known.paragraphs.all(other => total <= known.fewest_for(was, other.name))
    styled = line.letters.count(letter => letter.style != "")
    wins_tie = was.is_untagged
      and (known.lost_count(was, line.style), styled)
        < (known.lost_count(was, was.style), known.styled_count(was, was.style))
    expect line.style == was.style or total < known.fewest_for(was, was.style) or wins_tie
    for place, letter in line.letters {
      needed = known.overrides(line.style, letter.style, letter.values)
      applied = was.letters[place].style
      expect needed == known.fewest(line.style, letter.values)
      expect letter.style == applied or needed < known.overrides(line.style, applied, letter.values)
    }
  }
}

test "cleaning twice changes nothing more" (steps: List<Step>) {
  once = restyled(cluttered(steps))
  expect restyled(once) == once
}
