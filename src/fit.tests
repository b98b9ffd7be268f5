import ./copy_reader
import ./samples { house }

// Names the best character style for the first run. Loud looks just like Strong.
fn character_style_for(text: Str) -> Text {
  styles = house("[character Loud]\nweight = bold\n[character Alert]\ncolor = Brand Red\n")
  paragraph = copy_reader.parse(styles, text).paragraphs[0]
  run = paragraph.runs[0]
  id = best_character_style(styles, paragraph.style, run.look, run.style) else return "no style"
  styles.character_styles[id].name
}

test "the character style that needs the fewest overrides is chosen" {
  expect character_style_for("<weight bold>a</weight>") == "Strong"
  expect character_style_for("<char Loud><color Brand Red>a</color></char>") == "Price"
  expect character_style_for("<char Strong><weight regular>a</weight></char>") == "no style"
}

test "a tie keeps the applied character style" {
  expect character_style_for("<char Loud>a</char>") == "Loud"
  expect character_style_for("<para Headline><char Price>a</char>") == "Price"
  expect character_style_for("<para Headline>a") == "no style"
}

test "a tie between new character styles goes to the plainer one" {
  expect character_style_for("<para Subhead><color Brand Red>a</color>") == "Alert"
}
