// Suggests new styles for the overrides that keep recurring in cleaned copy.
import ./document { Document, Paragraph }
import ./look { Attribute, Formatting, Value }
import ./sheet { CharacterStyleId, ParagraphStyleId, Sheet }

// The kind of a new style, and what it's based on.
pub type Base = paragraph(ParagraphStyleId) | character(CharacterStyleId?)

pub data Exception { base: Base, formatting: Formatting }

// `lines` has the line of each paragraph or stretch that would use the style.
pub data Suggestion { name: Text, exception: Exception, lines: List<Int> }

// Returns the most used first. No two have the same name, and none has a house style's.
pub fn suggest(house: Sheet, cleaned: Document, min_uses: Int) -> List<Suggestion> {
  claim every suggestion in result { suggestion.lines.size >= min_uses }

  var taken = Set.of(
    house.paragraph_styles.map(style => style.name)
      + house.character_styles.map(style => style.name)
  )
  var suggestions = List<Suggestion>()
  for exception, lines in recurring(house, cleaned, min_uses) {
    name = unused_name(describe(house, exception), taken)
    taken.add(name)
    suggestions.push(Suggestion { name, exception, lines })
  }

  suggestions.sorted_by(suggestion => -suggestion.lines.size)
}

pub fn Base.style_name(self, house: Sheet) -> Text? {
  match self {
    :paragraph(id) => house.paragraph_styles[id].name
    :character(id) => house.character_styles[try id].name
  }
}

// Paragraph styles come first, and character styles are for what those would leave over.
fn recurring(house: Sheet, cleaned: Document, min_uses: Int) -> Map<Exception, List<Int>> {
  var found = Map<Exception, List<Int>>()
  throughout = cleaned.paragraphs.map(paragraph => paragraph_exception(house, paragraph))
  for index, exception in throughout { record(edit found, exception, index + 1) }
  found.retain((_, lines) => lines.size >= min_uses)

  for index, paragraph in cleaned.paragraphs {
    var plain = house.look(paragraph.style, none)
    if found.has(throughout[index]) { plain = plain.formatted(throughout[index].formatting) }
    for run in paragraph.stretches() {
      formatting = plain.formatted(house.set_by(run.style)).overrides_for(run.look)
      record(edit found, Exception { base: :character(run.style), formatting }, index + 1)
    }
  }

  found.retain((_, lines) => lines.size >= min_uses)
  found
}

fn record(edit found: Map<Exception, List<Int>>, exception: Exception, line: Int) {
  if exception.formatting.count() > 0 { found.get_or_insert(exception, []).push(line) }
}

// The overrides that belong to the whole paragraph: those that every stretch has, apart from the
// stretches that get that attribute from a character style.
fn paragraph_exception(house: Sheet, paragraph: Paragraph) -> Exception {
  var formatting = Formatting {}
  stretches = paragraph.stretches()
  for attribute in Attribute.all {
    overrides = stretches
      .filter(run => house.set_by(run.style).get(attribute) is none)
      .map(run => run.overrides(house, paragraph.style).get(attribute))
    if overrides is [some(value), ..] and overrides.all(other => other == value) {
      formatting.set(value)
    }
  }

  Exception { base: :paragraph(paragraph.style), formatting }
}

// A name such as "Body Futura 7pt".
fn describe(house: Sheet, exception: Exception) -> Text {
  var words = exception.formatting.values().map(value => word_for(house, value))
  if exception.base.style_name(house) is some(parent) { words.insert(0, parent) }
  words.join(" ")
}

fn word_for(house: Sheet, value: Value) -> Text {
  house.palette.spell(value) + if value is :size(_) { "pt" } else { "" }
}

fn unused_name(wanted: Str, taken: Set<Text>) -> Text {
  var name: Text = wanted, number = 1
  while taken.has(name) {
    number += 1
    name = "{wanted} ({number})"
  }

  name
}
