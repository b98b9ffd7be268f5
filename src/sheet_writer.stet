// Writes suggested styles in the style sheet's own format, for the new sheet and for the report.
import ./sheet { Sheet }
import ./spelling
import ./suggest { Suggestion }

pub fn section(house: Sheet, suggested: Suggestion) -> Text {
  var out = "[{suggested.exception.base.kind()} {suggested.name}]"
  if suggested.exception.base.style_name(house) is some(parent) { out.add("\nbased on = {parent}") }
  for value in suggested.exception.formatting.values() {
    out.add("\n{value.attribute().name} = {spelling.spell(house.palette, value)}")
  }

  out
}

// Adds the sections at the end of the sheet, with the line ending that its first line has.
pub fn with_sections(house_text: Str, sections: [Text]) -> Text {
  claim result.starts_with(house_text)
  claim if sections.is_empty() { result == house_text }

  if sections.is_empty() { return house_text }
  is_ended = house_text.ends_with("\n") or house_text.ends_with("\r")
  added = (if is_ended { "\n" } else { "\n\n" }) + sections.join("\n\n") + "\n"
  house_text + added.replace("\n", first_ending(house_text))
}

fn first_ending(text: Str) -> Str {
  rest = text[text.find_in(ascii_set("\r\n")) else text.size..]
  if rest.starts_with("\r\n") { "\r\n" } else if rest.starts_with("\r") { "\r" } else { "\n" }
}
