// Reads a house style sheet. README.md describes the format.
import ./color { Palette }
import ./document
import ./inheritance
import ./look { Attribute, Formatting }
import ./sheet { CharacterStyle, ParagraphStyle, Sheet }
import ./spelling

pub data SheetError { line: Int, message: Text }

type Kind = colors | paragraph | character
type Entry { line: Int, key: Text, value: Text }
type Section { line: Int, kind: Kind, name: Text, entries: List<Entry> = [] }

const based_on = "based on"

pub fn parse(text: Str) -> Sheet {
  sections = split_sections(document.with_lf_endings(text.trim_prefix(document.byte_order_mark)))
  colors = read_palette(sections)
  paragraphs = sections.filter(section => section.kind == :paragraph)
  characters = sections.filter(section => section.kind == :character)

  var paragraph_styles = List<ParagraphStyle>(), character_styles = List<CharacterStyle>()
  for at, formatting in read_styles(paragraphs, colors) {
    paragraph_styles.push(paragraph_style(paragraphs[at], formatting))
  }

  for at, formatting in read_styles(characters, colors) {
    character_styles.push(CharacterStyle { name: characters[at].name, formatting })
  }

  if paragraph_styles.is_empty() { fail error(1, "the sheet has no paragraph style") }
  Sheet { palette: colors, paragraph_styles, character_styles }
}

fn error(line: Int, message: Str) -> SheetError { SheetError { line, message } }

fn split_sections(text: Str) -> List<Section> {
  var sections = List<Section>()
  for index, untrimmed in text.lines() {
    line = index + 1
    content = untrimmed.trim()
    if content.is_empty() or content.starts_with("#") { continue }
    if content.starts_with("[") {
      section = read_heading(line, content)
        else fail error(line, "expected [colors], [paragraph NAME] or [character NAME]")
      if sections.any(other => other.kind == section.kind and other.name == section.name) {
        fail error(line, "{content} appears twice")
      }

      sections.push(section)
    } else {
      (key, some(value)) = content.cut('=') else fail error(line, "expected NAME = VALUE")
      edit section =
        sections.last() else fail error(line, "expected a heading such as [paragraph Body] first")
      if section.entries.any(other => other.key == key.trim()) {
        fail error(line, "\"{key.trim()}\" is set twice")
      }

      section.entries.push(Entry { line, key: key.trim(), value: value.trim() })
    }
  }

  sections
}

fn read_heading(line: Int, content: Str) -> Section? {
  (word, rest) = (try content[1..].strip_suffix("]")).trim().cut(' ')
  kind = try Kind.from_name(word)
  name = (rest else "").trim()
  is_valid = if kind == :colors { name.is_empty() } else { spelling.is_name(name) }
  if is_valid { Section { line, kind, name } } else { none }
}

fn read_palette(sections: [Section]) -> Palette {
  var house = Palette {}
  section = sections.first_where(section => section.kind == :colors) else return house
  for entry in section.entries {
    if not spelling.is_name(entry.key) or color.is_literal(entry.key) {
      fail error(entry.line, "\"{entry.key}\" can't be a color's name")
    }

    house.colors[entry.key] =
      color.parse(entry.value) else fail error(entry.line, "expected #RRGGBB or cmyk(C, M, Y, K)")
  }

  house
}

// Returns all that each style sets or inherits. The sections are all of one kind.
fn read_styles(sections: [Section], colors: Palette) -> List<Formatting> {
  styles = sections.map(section => read_style(section, sections, colors))
  inheritance.resolve(styles) catch circular {
    section = sections[circular.style]
    fail error(section.line, "\"{section.name}\" is based on a circle of styles")
  }
}

fn read_style(section: Section, peers: [Section], colors: Palette) -> inheritance.Style {
  // A style is based on the one with exactly the name that it gives, and otherwise on none.
  claim if succeeds {
    if result.parent is some(parent) {
      parent < peers.size and any entry in section.entries {
        entry.key == based_on and entry.value == peers[parent].name
      }
    } else {
      every entry in section.entries { entry.key != based_on }
    }
  }

  var style = inheritance.Style { own: Formatting {}, parent: none }
  for entry in section.entries {
    if entry.key == based_on {
      style.parent = peers.find_where(peer => peer.name == entry.value)
        else fail error(entry.line, "there's no {section.kind.name} style \"{entry.value}\"")
    } else {
      attribute = Attribute.from_name(entry.key)
        else fail error(entry.line, "expected font, size, weight, color or based on")
      value = spelling.parse(colors, attribute, entry.value)
        else fail error(entry.line, spelling.complaint(attribute, entry.value))
      style.own.set(value)
    }
  }

  style
}

fn paragraph_style(section: Section, formatting: Formatting) -> ParagraphStyle {
  if formatting.to_look() is some(complete) {
    return ParagraphStyle { name: section.name, look: complete }
  }

  missing = Attribute.all.filter(attribute => formatting.get(attribute) is none)
  names = missing.map(attribute => attribute.name).join(", ")
  fail error(section.line, "\"{section.name}\" has to set or inherit: {names}")
}
