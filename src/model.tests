// A slow, plain model of valid sheets and copy, written from README.md and NOTES.md. It calls none
// of the program's code, so it notices a slip that the program's readers and its writer share.

// Sizes, inks and tolerances are in millionths.
pub type Value = font(Text) | size(Int) | weight(Int) | rgb(List<Int>) | cmyk(List<Int>)

// Font, size, weight and color, in that order.
pub type Values = List<Value?>

pub data Style { name: Text, values: Values }

// The first character style has no name and sets nothing. It stands for text that has none.
pub data House {
  colors: List<(Text, Value)>,
  paragraphs: List<Style>,
  characters: List<Style>,
  size_within: Int = 500_000,
  color_within: Int = 3_000_000,
}

// A blank line has one letter, with no char.
pub data Letter { char: Char?, values: Values, style: Text }
pub data Line { style: Text, is_untagged: Bool = false, letters: List<Letter> = [] }

type Section { kind: Text, name: Text, entries: List<(Text, Text)> = [] }

const attributes: List<Text> = ["font", "size", "weight", "color"]
const unset: Values = [none, none, none, none]

const weights: List<Text> = [
  "thin", "extralight", "light", "regular", "medium", "semibold", "bold", "extrabold", "black",
]

pub fn house(sheet: Str) -> House {
  all = sections(sheet)
  var found = House { colors: [], paragraphs: [], characters: [Style { name: "", values: unset }] }
  for section in all.filter(section => section.kind == "colors") {
    for (name, text) in section.entries { found.colors.push((name, found.value("color", text))) }
  }

  for section in all.filter(section => section.kind != "colors") {
    style = Style { name: section.name, values: found.inherited(section, all) }
    if section.kind == "paragraph" {
      found.paragraphs.push(style)
    } else {
      found.characters.push(style)
    }
  }

  found
}

fn sections(sheet: Str) -> List<Section> {
  var found = List<Section>()
  for line in sheet.lines().filter(line => not line.starts_with("#")) {
    if line.starts_with("[") {
      (kind, name) = line[1..line.size - 1].cut(' ')
      found.push(Section { kind, name: name else "" })
    } else if line.cut('=') is (key, some(value)) {
      found[found.size - 1].entries.push((key.trim(), value.trim()))
    }
  }

  found
}

fn House.inherited(self, section: Section, all: [Section]) -> Values {
  below = if section.entries.first_where(entry => entry.0 == "based on") is some(entry) {
    parent = all.first_where(other => other.kind == section.kind and other.name == entry.1)
      else panic("its parent is in the sheet")
    @inherited(parent, all)
  } else {
    unset
  }

  @with_settings(below, section.entries)
}

// A later setting beats an earlier one.
fn House.with_settings(self, take values: Values, settings: [(Text, Text)]) -> Values {
  for (name, text) in settings {
    if attributes.find(name) is some(at) { values[at] = @value(name, text) }
  }

  values
}

pub fn House.value(self, attribute: Str, text: Str) -> Value {
  if attribute == "font" { return :font(text) }
  if attribute == "size" { return :size(millionths(text)) }
  if attribute == "weight" {
    if weights.find(text.lower_ascii()) is some(at) { return :weight(100 * (at + 1)) }
    return :weight(text.to_int() else panic("it's a weight"))
  }

  if @colors.first_where(pair => pair.0 == text) is some(named) { return named.1 }
  if not text.starts_with("#") {
    return :cmyk(text[5..text.size - 1].split(',').map(ink => millionths(ink)))
  }

  pairs = List.filled_by(3, at => if text.size == 4 {
    text[at + 1..at + 2].repeat(2)
  } else {
    copy text[2 * at + 1..2 * at + 3]
  })

  :rgb(pairs.map(pair => Int(pair.parse_digits(16) else panic("it's hexadecimal"))))
}

// The text inside manual tags for all these values.
pub fn by_hand(take text: Text, values: Values) -> Text {
  for at, name in attributes {
    value = values[at] else continue
    argument = match value {
      :font(font) => copy font
      :size(size) => decimal(size)
      :weight(weight) => "{weight}"
      :rgb(channels) => "#" + channels.map(channel => channel.hex(2)).join("")
      :cmyk(inks) => "cmyk({inks.map(ink => decimal(ink)).join(", ")})"
    }

    text = "<{name} {argument}>{text}</{name}>"
  }

  text
}

fn decimal(units: Int) -> Text { "{units / 1_000_000}.{(units % 1_000_000).zero_pad(6)}" }

fn millionths(text: Str) -> Int {
  (whole, fraction) = text.trim_chars(ascii_set(" %pt")).cut('.')
  (whole + (fraction else "").pad_end(6, '0')).to_int() else panic("it's a number")
}

fn set_by(styles: [Style], name: Str) -> Values {
  (styles.first_where(style => style.name == name) else panic("it's in the sheet")).values
}

fn House.styled(self, paragraph: Str, character: Str) -> Values {
  below = set_by(@paragraphs, paragraph)
  above = set_by(@characters, character)
  List.filled_by(4, at => above[at] else below[at])
}

pub fn House.lines(self, text: Str) -> List<Line> {
  var result = List<Line>(), open = List<(Text, Text)>()
  sources = text.replace("\r\n", "\n").replace("\r", "\n").split('\n').list()
  for index, source in sources {
    var line = Line { style: @paragraphs[0].name, is_untagged: true }, tag: Text? = none
    var after_last_opening: List<(Text, Text)>? = none
    for char in source.chars {
      if tag is none and char == '<' {
        tag = ""
      } else if tag is none or char == '<' {
        tag = none
        line.letters.push(@letter(char, line.style, open))
      } else if char == '>' {
        whole = tag.take() else panic("a tag is being read")
        (name, argument) = whole.cut(' ')
        if argument is some(value) {
          if name == "para" {
            line.style = value
            line.is_untagged = false
          } else {
            open.push((name, value))
            after_last_opening = open
          }
        } else {
          open.remove(open.find_last_where(pair => pair.0 == name[1..]) else panic("it isn't open"))
        }
      } else if edit tag is some(so_far) {
        so_far.push_char(char)
      }
    }

    has_ending = index + 1 < sources.size
    if has_ending and line.letters.is_empty() {
      line.letters.push(@letter(none, line.style, after_last_opening else open))
    }

    result.push(line)
  }

  result
}

// The lines of cleaned copy, where even a bare line has the style that was picked for it.
pub fn House.cleaned_lines(self, text: Str) -> List<Line> {
  @lines(text).map(line => Line { ..line, is_untagged: false })
}

fn House.letter(self, char: Char?, paragraph: Str, open: [(Text, Text)]) -> Letter {
  var style = ""
  for (name, value) in open {
    if name == "char" { style = value }
  }

  Letter { char, values: @with_settings(@styled(paragraph, style), open), style }
}

pub fn House.appearance(self, text: Str) -> List<List<(Char?, Values)>> {
  @lines(text).map(line => line.letters.map(each => (each.char, each.values)))
}

pub fn House.overrides(self, paragraph: Str, character: Str, values: Values) -> Int {
  given = @styled(paragraph, character)
  [0, 1, 2, 3].count(at => given[at] != values[at])
}

pub fn House.fewest(self, paragraph: Str, values: Values) -> Int {
  @characters.map(style => @overrides(paragraph, style.name, values)).min()
    else panic("no style is always a choice")
}

pub fn House.fewest_for(self, line: Line, paragraph: Str) -> Int {
  var stretches = line.letters.map(each => each.values)
  stretches.dedup()
  stretches.sum(values => @fewest(paragraph, values))
}

// How many of the line's characters would be in character styles under this paragraph style.
pub fn House.styled_count(self, line: Line, paragraph: Str) -> Int {
  line.letters.count(each => @character_style(paragraph, each.values, each.style) != "")
}

// How many of them would have an applied character style replaced or dropped.
pub fn House.lost_count(self, line: Line, paragraph: Str) -> Int {
  line.letters.count(each => {
    each.style != "" and @character_style(paragraph, each.values, each.style) != each.style
  })
}

// The line in the styles that it should end up with. `min_by` settles a full tie by the sheet's
// order.
pub fn House.restyled(self, line: Line) -> Line {
  var runs = line.letters.map(each => (each.values, each.style))
  runs.dedup()
  best = @paragraphs.min_by(
    style => (
      @fewest_for(line, style.name),
      if line.is_untagged { @lost_count(line, style.name) } else { 0 },
      if line.is_untagged { @styled_count(line, style.name) } else { 0 },
      style.name != line.style,
      runs.count(((values, applied)) => @character_style(style.name, values, applied) != applied),
    )
  ) else panic("a sheet has a paragraph style")

  letters = line.letters.map(each => Letter {
    ..each,
    style: @character_style(best.name, each.values, each.style),
  })

  Line { style: best.name, letters }
}

fn House.character_style(self, paragraph: Str, values: Values, applied: Str) -> Text {
  best = @characters.min_by(
    style => (
      @overrides(paragraph, style.name, values),
      style.name != applied,
      style.values.count(value => value is not none),
    )
  ) else panic("no style is always a choice")

  best.name
}

// A stretch counts as many overrides as its most cluttered character has.
pub fn House.override_count(self, text: Str) -> Int {
  var total = 0
  for line in @lines(text) {
    var most = 0
    for at, letter in line.letters {
      most = max(most, @overrides(line.style, letter.style, letter.values))
      if line.letters.get(at + 1)?.values != letter.values {
        total += most
        most = 0
      }
    }
  }

  total
}

pub fn House.summary(self, before: Str, after: Str) -> Text {
  "Overrides: {@override_count(before)} before, {@override_count(after)} after."
}

// The house values that this is a near match to: none, or all the nearest.
pub fn House.nearest(self, found: Value) -> List<Value> {
  var values = Set.of(@colors.map(pair => pair.1))
  for style in @paragraphs + @characters { values.extend(style.values.filter_map(value => value)) }
  if values.has(found) { return [] }

  near = values.keys().filter(value => @gap(found, value) is not none)
  near.filter(
    value => near.all(other => (@gap(found, value) else 0) <= (@gap(found, other) else 0))
  )
}

// It's none beyond the tolerance.
fn House.gap(self, a: Value, b: Value) -> Int? {
  (distance, limit) = match (a, b) {
    (:size(x), :size(y)) => ((x - y).abs(), @size_within)
    (:rgb(xs), :rgb(ys)) => (100_000_000 * widest(xs, ys), @color_within * 255)
    (:cmyk(xs), :cmyk(ys)) => (widest(xs, ys), @color_within)
    else => return none
  }

  if distance <= limit { distance } else { none }
}

fn widest(xs: [Int], ys: [Int]) -> Int {
  List.filled_by(xs.size, at => (xs[at] - ys[at]).abs()).max() else panic("a color has channels")
}

// What a line of the report says about one near match.
pub data Finding { is_changed: Bool, nearest: Set<Value>, lines: List<Int> }

// What the report should say about each near match, if those that are asked for are to be changed.
pub fn House.findings(self, text: Str, is_asked_for: fn(Value) -> Bool) -> Map<Value, Finding> {
  var findings = Map<Value, Finding>()
  for index, line in @lines(text) {
    for value in line.letters.flat_map(letter => letter.values.filter_map(each => each)) {
      nearest = @nearest(value)
      if nearest.is_empty() { continue }
      is_changed = nearest.size == 1 and is_asked_for(value)
      edit finding =
        findings.get_or_insert(value, Finding { is_changed, nearest: Set.of(nearest), lines: [] })
      finding.lines.push_unique(index + 1)
    }
  }

  findings
}

pub fn Line.corrected(take self, findings: Map<Value, Finding>) -> Line {
  for edit letter in @letters {
    for found, finding in findings {
      if finding.is_changed and letter.values.find(found) is some(at) {
        letter.values[at] = finding.nearest.keys()[0]
      }
    }
  }

  self
}

// What a report does say about each near match.
pub fn House.reported(self, report: Str) -> Map<Value, Finding> {
  var findings = Map<Value, Finding>()
  for line in report.lines().filter(line => line.lower_ascii().contains("changed: ")) {
    (verdict, rest) = halves(line, ": ")
    (attribute, sentence) = halves(rest, " ")
    (found, outcome) = halves(sentence, " is ")
    (nearest, places) = halves(outcome.trim_prefix("equally "), " (line")
    values = halves(nearest, " ").1.split_text(" and ").map(text => @value(attribute, text))
    if findings.has(@value(attribute, found)) { panic("it's reported twice") }
    findings[@value(attribute, found)] = Finding {
      is_changed: verdict == "Changed",
      nearest: Set.of(values),
      lines: line_numbers(places),
    }
  }

  findings
}

// A style that a report suggests. `section` is what would be pasted into the sheet.
pub data Advice { section: Text, name: Text, is_paragraph: Bool, uses: Int, lines: List<Int> }

pub fn advice(report: Str) -> List<Advice> {
  report.split_text("\n\n").filter(part => part.starts_with("# For ")).map(part => {
    (count, rest) = halves(part.trim_prefix("# For "), " ")
    Advice {
      section: "\n{part}\n",
      name: sections(part)[0].name,
      is_paragraph: sections(part)[0].kind == "paragraph",
      uses: count.to_int() else panic("it's a number"),
      lines: line_numbers(halves(rest, ")").0),
    }
  })
}

// The first letter of each stretch.
pub fn Line.stretches(self) -> List<Letter> {
  var firsts = copy @letters
  firsts.dedup_by(each => each.values)
  firsts
}

// All that a suggested style sets or inherits. The sheet has to have it.
pub fn House.values_of(self, suggested: Advice) -> Values {
  set_by(if suggested.is_paragraph { @paragraphs } else { @characters }, suggested.name)
}

// How many times the line could use the suggested style to save an override. The sheet has to have
// it.
pub fn House.uses_for(self, suggested: Advice, line: Line) -> Int {
  stretches = line.stretches()
  needed = stretches.map(each => @overrides(line.style, each.style, each.values))
  if suggested.is_paragraph {
    total = stretches.sum(each => @overrides(suggested.name, each.style, each.values))
    return if total < needed.sum() { 1 } else { 0 }
  }

  List
    .filled_by(needed.size, at => at)
    .count(at => @overrides(line.style, suggested.name, stretches[at].values) < needed[at])
}

// Rewrites the report on some joined copies, so that its places name them as ad1, ad2 and so on.
// Each copy has to end with a line ending.
pub fn with_named_places(report: Str, texts: [Text]) -> Text {
  lines = report.lines().map(line => {
    (start, some(places)) = line.cut_text(" (line") else return copy line
    var parts = List<Text>(), skipped = 0
    for at, text in texts {
      size = text.count("\n") + text.count("\r") - text.count("\r\n")
      own = line_numbers(places)
        .map(number => number - skipped)
        .filter(number => 1 <= number <= size)
      noun = if own.size == 1 { "line" } else { "lines" }
      if own.size > 0 {
        parts.push("ad{at + 1} {noun} " + own.map(number => "{number}").join(", "))
      }

      skipped += size
    }

    "{start} ({parts.join("; ")})."
  })

  lines.join("\n")
}

pub fn Line.has(self, suggested: Advice) -> Bool {
  if suggested.is_paragraph { return @style == suggested.name }
  @letters.any(each => each.style == suggested.name)
}

// The sheet with these suggestions after it, without their comments.
pub fn with_adopted(sheet: Str, adopted: [Advice]) -> Text {
  lines = adopted.flat_map(style => style.section.lines().filter(line => not line.starts_with("#")))
  sheet + lines.map(line => "{line}\n").join("")
}

fn line_numbers(places: Str) -> List<Int> {
  places.split_in(ascii_set(" ,)")).filter_map(word => word.to_int())
}

fn halves(text: Str, separator: Str) -> (Str, Str) {
  (before, some(after)) = text.cut_text(separator) else panic("the report is worded as usual")
  (before, after)
}
