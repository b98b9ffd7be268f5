// Adds suggested styles to the sheet, and restyles the copies with them.
import parallel
import ./document { Document }
import ./fit
import ./sheet { Sheet }
import ./sheet_reader
import ./sheet_writer
import ./suggest { Suggestion }

// A sheet as it would be saved and as it reads, and the copies in its best styles.
pub data Draft {
  sheet_text: Text,
  styles: Sheet,
  adopted: List<Suggestion>,
  copies: List<Document>,
}

// Adopts those of the offered styles that a copy would end up using.
pub fn adopt(house_text: Str, house: Sheet, offered: [Suggestion], copies: [Document]) -> Draft {
  trial = draft(house_text, house, offered, copies)
  names = trial.names_in_use()
  used = offered.filter(style => names.has(style.name))

  // No other choice depends on a style that nothing chose, so the rest are still used without it.
  if used.size == offered.size { trial } else { draft(house_text, house, used, copies) }
}

// `copies` are in the house's styles. Those keep their ids in the new sheet, since they come first.
pub fn draft(house_text: Str, house: Sheet, adopted: [Suggestion], copies: [Document]) -> Draft {
  sections = adopted.map(style => sheet_writer.section(house, style))
  sheet_text = sheet_writer.with_sections(house_text, sections)

  // The copies are fitted to what the saved text really says. Only a bug can fail these.
  styles = sheet_reader.parse(sheet_text) catch _ { panic("the new sheet can't be read") }
  if not styles.extends(house) { panic("the new sheet alters a house style") }

  Draft {
    sheet_text,
    styles,
    adopted,
    copies: parallel.map(copies, original => fit.restyle_all(styles, original)),
  }
}

// The name of each style that the copies use. No adopted style shares its name with another style.
fn Draft.names_in_use(self) -> Set<Text> {
  var names = Set<Text>()
  for cleaned in @copies {
    for paragraph in cleaned.paragraphs {
      names.add(@styles.paragraph_styles[paragraph.style].name)
      for run in paragraph.runs {
        if run.style is some(id) { names.add(@styles.character_styles[id].name) }
      }
    }
  }

  names
}
