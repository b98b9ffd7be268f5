// Suggests new styles for the overrides that keep recurring in cleaned copy.
import ./document { Paragraph, Run }
import ./look { Attribute, Formatting, Look, Value }
import ./sheet { CharacterStyleId, ParagraphStyleId, Sheet }
import ./spelling

// The kind of a new style, and what it's based on.
pub type Base = paragraph(ParagraphStyleId) | character(CharacterStyleId?)

pub data Exception { base: Base, formatting: Formatting }

// `lines` has the line of each paragraph or stretch that would use the style.
pub data Suggestion { name: Text, exception: Exception, lines: List<Int> }

// A paragraph or a stretch that has an exception. `needed` is the least that a new style has to set
// to do away with it.
type Use { line: Int, exception: Exception, needed: Formatting, wanted: Look }

// A style that might be suggested, and the position of each use that it fits.
type Candidate { exception: Exception, fits: List<Size> = [] }

// Returns the most used first. No two have the same name, and none has a house style's.
pub fn suggest(house: Sheet, cleaned: [Paragraph], min_uses: Int) -> List<Suggestion> {
  claim every suggestion in result { suggestion.lines.size >= min_uses }

  var taken = Set.of(
    house.paragraph_styles.map(style => style.name)
      + house.character_styles.map(style => style.name)
  )
  var suggestions = List<Suggestion>()
  for (exception, lines) in recurring(house, cleaned, min_uses) {
    name = unused_name(describe(house, exception), taken)
    taken.add(name)
    suggestions.push(Suggestion { name, exception, lines })
  }

  suggestions.sorted_by(suggestion => -suggestion.lines.size)
}

pub fn Base.kind(self) -> Str {
  match self {
    :paragraph(_) => "paragraph"
    :character(_) => "character"
  }
}

// The values that the style would set that are near matches.
pub fn Suggestion.near_matches(self, near_values: Set<Value>) -> List<Value> {
  @exception.formatting.values().filter(value => near_values.has(value))
}

pub fn Base.style_name(self, house: Sheet) -> Text? {
  match self {
    :paragraph(id) => house.paragraph_styles[id].name
    :character(id) => house.character_styles[try id].name
  }
}

// All that a style for the exception would set or inherit.
fn Exception.resolved(self, house: Sheet) -> Formatting {
  @formatting.inheriting(match @base {
    :paragraph(id) => house.look(id, none).to_formatting()
    :character(id) => house.set_by(id)
  })
}

// Paragraph styles come first, and character styles are for what those would leave over.
fn recurring(house: Sheet, cleaned: [Paragraph], min_uses: Int) -> List<(Exception, List<Int>)> {
  claim every (_, lines) in result { lines.size >= min_uses }

  var paragraphs = List<Use>()
  for index, paragraph in cleaned {
    if paragraph_use(house, paragraph, index + 1) is some(use) { paragraphs.push(use) }
  }

  paragraph_styles = share_out(house, paragraphs, min_uses)
  var plain_looks = cleaned.map(paragraph => house.look(paragraph.style, none))
  for (exception, lines) in paragraph_styles {
    plain = exception.resolved(house).to_look() else panic("a paragraph style sets everything")
    for line in lines { plain_looks[line - 1] = plain }
  }

  var stretches = List<Use>()
  for index, paragraph in cleaned {
    stretches += paragraph.stretches().filter_map(runs => {
      stretch_use(house, paragraph.style, plain_looks[index], runs[0], index + 1)
    })
  }

  paragraph_styles + share_out(house, stretches, min_uses)
}

// Returns each style that has enough uses, with their lines. The style that fits the most chooses
// first, and no use counts for two.
fn share_out(house: Sheet, uses: [Use], min_uses: Int) -> List<(Exception, List<Int>)> {
  claim every (_, lines) in result { lines.size >= min_uses }

  var found = List<(Exception, List<Int>)>(), is_taken = uses.map(_ => false)
  for candidate in candidates(house, uses).sorted_by(candidate => -candidate.fits.size) {
    free = candidate.fits.filter(at => not is_taken[at])
    if free.size < min_uses { continue }
    found.push((candidate.exception, free.map(at => uses[at].line)))
    for at in free { is_taken[at] = true }
  }

  found
}

// Exceptions that would make the same style are one candidate, which is written like the first.
fn candidates(house: Sheet, uses: [Use]) -> List<Candidate> {
  var by_formatting = Map<Formatting, Candidate>()
  for use in uses {
    formatting = use.exception.resolved(house)
    if not by_formatting.has(formatting) {
      by_formatting[formatting] = Candidate { exception: use.exception }
    }
  }

  for at, use in uses {
    for formatting in use.fitting_styles() {
      if edit by_formatting.get(formatting) is some(candidate) { candidate.fits.push(at) }
    }
  }

  by_formatting.values()
}

// A style fits if it sets what's needed, and any of the rest of the wanted look.
fn Use.fitting_styles(self) -> List<Formatting> {
  var styles: List<Formatting> = [@needed]
  for value in @wanted.to_formatting().values() {
    if @needed.get(value.attribute()) is not none { continue }
    var broader = copy styles
    for edit style in broader { style.set(value) }
    styles += broader
  }

  styles
}

// `plain` is how the paragraph's style would look, if it took its own suggestion.
fn stretch_use(
  house: Sheet,
  paragraph: ParagraphStyleId,
  plain: Look,
  run: Run,
  line: Int,
) -> Use? {
  formatting = plain.formatted(house.set_by(run.style)).overrides_for(run.look)
  if formatting.count() == 0 { return none }
  exception = Exception { base: :character(run.style), formatting }

  // The paragraph's suggestion may not be taken, so it can't stand in for the character style.
  current = house.look(paragraph, none)
  from_style = current.overrides_for(current.formatted(exception.resolved(house)))
  Use {
    line,
    exception,
    needed: plain.overrides_for(run.look).inheriting(from_style),
    wanted: run.look,
  }
}

// The overrides that belong to the whole paragraph: those that every stretch has, apart from the
// stretches that get that attribute from a character style.
fn paragraph_use(house: Sheet, paragraph: Paragraph, line: Int) -> Use? {
  var formatting = Formatting {}
  stretches = paragraph.stretches()
  for attribute in Attribute.all {
    overrides = stretches
      .filter(runs => house.set_by(runs[0].style).get(attribute) is none)
      .map(runs => runs[0].overrides(house, paragraph.style).get(attribute))
    if overrides is [some(value), ..] and overrides.all(other => other == value) {
      formatting.set(value)
    }
  }

  if formatting.count() == 0 { return none }
  exception = Exception { base: :paragraph(paragraph.style), formatting }
  wanted = house.look(paragraph.style, none).formatted(formatting)
  Use { line, exception, needed: wanted.to_formatting(), wanted }
}

// A name such as "Body Futura 7pt".
fn describe(house: Sheet, exception: Exception) -> Text {
  var words = exception.formatting.values().map(value => word_for(house, value))
  if exception.base.style_name(house) is some(parent) { words.insert(0, parent) }
  words.join(" ")
}

fn word_for(house: Sheet, value: Value) -> Text {
  spelling.spell(house.palette, value) + if value is :size(_) { "pt" } else { "" }
}

fn unused_name(wanted: Str, taken: Set<Text>) -> Text {
  var name: Text = wanted, number = 1
  while taken.has(name) {
    number += 1
    name = "{wanted} ({number})"
  }

  name
}
