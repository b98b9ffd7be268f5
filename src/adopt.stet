// Adds suggested styles to the sheet, and restyles the copies with them.
import parallel
import ./document { Document }
import ./fit
import ./report
import ./sheet { Sheet }
import ./sheet_reader
import ./suggest { Suggestion }

// A sheet as it would be saved and as it reads, and the copies in its best styles.
pub data Draft {
  sheet_text: Text,
  styles: Sheet,
  adopted: List<Suggestion>,
  copies: List<Document>,
}

// Adopts those of the offered styles that a copy would end up using.
pub fn adopt(house_text: Str, house: Sheet, offered: [Suggestion], copies: [Document]) -> Draft {
  trial = draft(house_text, house, offered, copies)
  names = trial.names_in_use()
  used = offered.filter(style => names.has(style.name))

  // No other choice depends on a style that nothing chose, so the rest are still used without it.
  if used.size == offered.size { trial } else { draft(house_text, house, used, copies) }
}

// `copies` are in the house's styles. Those keep their ids in the new sheet, since they come first.
pub fn draft(house_text: Str, house: Sheet, adopted: [Suggestion], copies: [Document]) -> Draft {
  sheet_text = with_sections(house_text, adopted.map(style => report.section(house, style)))

  // The copies are fitted to what the saved text really says. Only a bug can fail these.
  styles = sheet_reader.parse(sheet_text) catch _ { panic("the new sheet can't be read") }
  if not styles.extends(house) { panic("the new sheet alters a house style") }

  Draft {
    sheet_text,
    styles,
    adopted,
    copies: parallel.map(copies, original => fit.restyle_all(styles, original)),
  }
}

fn with_sections(house_text: Str, sections: [Text]) -> Text {
  claim result.starts_with(house_text)
  claim if sections.is_empty() { result == house_text }

  if sections.is_empty() { return house_text }
  is_ended = house_text.ends_with("\n") or house_text.ends_with("\r")
  added = (if is_ended { "\n" } else { "\n\n" }) + sections.join("\n\n") + "\n"
  house_text + added.replace("\n", first_ending(house_text))
}

fn first_ending(text: Str) -> Str {
  rest = text[text.find_in(ascii_set("\r\n")) else text.size..]
  if rest.starts_with("\r\n") { "\r\n" } else if rest.starts_with("\r") { "\r" } else { "\n" }
}

// The name of each style that the copies use. No adopted style shares its name with another style.
fn Draft.names_in_use(self) -> Set<Text> {
  var names = Set<Text>()
  for cleaned in @copies {
    for paragraph in cleaned.paragraphs {
      names.add(@styles.paragraph_styles[paragraph.style].name)
      for run in paragraph.runs {
        if run.style is some(id) { names.add(@styles.character_styles[id].name) }
      }
    }
  }

  names
}
