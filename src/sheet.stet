// The house style sheet, with its inheritance already worked out.
import ./color { Palette }
import ./look { Attribute, Formatting, Look }

pub data ParagraphStyle { name: Text, look: Look }
pub data CharacterStyle { name: Text, formatting: Formatting }

pub type ParagraphStyleId = index of Sheet.paragraph_styles
pub type CharacterStyleId = index of Sheet.character_styles

pub data Sheet {
  palette: Palette,
  paragraph_styles: List<ParagraphStyle>,
  character_styles: List<CharacterStyle>,
} where paragraph_styles.size > 0

// The style that a paragraph is read in if it doesn't name one.
pub fn Sheet.default_style(self) -> ParagraphStyleId { ParagraphStyleId.at(@paragraph_styles, 0) }

// Whether this has the other sheet's colors and styles just as they were, ahead of any of its own.
pub fn Sheet.extends(self, other: Sheet) -> Bool {
  claim if result {
    @palette == other.palette
      and (every at, style in other.paragraph_styles { @paragraph_styles.get(at) == style })
      and (every at, style in other.character_styles { @character_styles.get(at) == style })
  }

  @palette == other.palette
    and @paragraph_styles.first_items(other.paragraph_styles.size) == other.paragraph_styles
    and @character_styles.first_items(other.character_styles.size) == other.character_styles
}

pub fn Sheet.find_paragraph_style(self, name: Str) -> ParagraphStyleId? {
  claim (result is not none) == @paragraph_styles.any(style => style.name == name)
  claim if result is some(id) { @paragraph_styles[id].name == name }

  ParagraphStyleId.at(
    @paragraph_styles,
    try @paragraph_styles.find_where(style => style.name == name),
  )
}

pub fn Sheet.find_character_style(self, name: Str) -> CharacterStyleId? {
  claim (result is not none) == @character_styles.any(style => style.name == name)
  claim if result is some(id) { @character_styles[id].name == name }

  CharacterStyleId.at(
    @character_styles,
    try @character_styles.find_where(style => style.name == name),
  )
}

pub fn Sheet.set_by(self, character: CharacterStyleId?) -> Formatting {
  if character is some(id) { @character_styles[id].formatting } else { Formatting {} }
}

// How text looks in these styles, with no overrides.
pub fn Sheet.look(self, paragraph: ParagraphStyleId, character: CharacterStyleId?) -> Look {
  // The character style beats the paragraph style, in just the attributes that it sets.
  claim every attribute: Attribute {
    set = if character is some(id) { @character_styles[id].formatting.get(attribute) } else { none }
    result.get(attribute) == (set else @paragraph_styles[paragraph].look.get(attribute))
  }

  plain = @paragraph_styles[paragraph].look
  if character is some(id) { plain.formatted(@character_styles[id].formatting) } else { plain }
}
