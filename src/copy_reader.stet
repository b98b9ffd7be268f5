// Reads tagged copy, and works out how each character and blank line looks. README.md describes the
// tags.
import scan
import ./document { Document, Ending, Paragraph, Run }
import ./look { Attribute, Formatting, Value }
import ./sheet { CharacterStyleId, ParagraphStyleId, Sheet }
import ./spelling

pub data CopyError { line: Int, column: Int, message: Text }

// A tag that hasn't been closed yet, and its offset in the copy.
type Open<T> { value: T, at: Size }

// Each kind of tag has its own stack, so tags of different kinds may overlap.
type OpenTags {
  styles: List<Open<CharacterStyleId>> = [],
  manual: Map<Attribute, List<Open<Value>>> = Map(),
}

// What the open tags do to a character at one place in the copy.
type Effect { style: CharacterStyleId?, manual: Formatting }

type Tag { name: Str, argument: Str, is_closing: Bool, at: Size }
type Mistake { at: Size, message: Text }

const ends_text = ascii_set("<\r\n")
const ends_tag = ascii_set("<>\r\n")

pub fn parse(house: Sheet, text: Str) -> Document {
  // No line is without a look, so what's claimed of looks leaves no line out.
  claim if succeeds {
    every paragraph in result.paragraphs {
      paragraph.ending == :end_of_copy or not paragraph.runs.is_empty()
    }
  }

  body = text.trim_prefix(document.byte_order_mark)
  paragraphs = read_paragraphs(house, body) catch mistake { fail locate(mistake, body) }
  Document { has_byte_order_mark: body.size < text.size, paragraphs }
}

fn locate(mistake: Mistake, text: Str) -> CopyError {
  before = document.with_lf_endings(text[..mistake.at])
  position = scan.position(before, before.size)
  CopyError { line: position.line, column: position.column, message: mistake.message }
}

fn read_paragraphs(house: Sheet, text: Str) -> List<Paragraph> {
  var scanner = scan.new(text), open = OpenTags {}, paragraphs = List<Paragraph>()
  while paragraphs.last()?.ending != :end_of_copy {
    paragraphs.push(read_paragraph(house, edit scanner, edit open))
  }

  if open.earliest() is some(at) { fail Mistake { at, message: "this tag is never closed" } }
  paragraphs
}

fn read_paragraph(house: Sheet, edit scanner: scan.Scanner, edit open: OpenTags) -> Paragraph {
  var named: ParagraphStyleId? = none, runs = List<Run>()
  var after_last_opening: Effect? = none  // This is only needed if the line turns out to be blank.
  loop {
    style = named else house.default_style()
    text = if scanner.eat("<<") { "<" } else { scanner.eat_until_one_of(ends_text) }
    if not text.is_empty() {
      document.add_run(edit runs, open.effect().run(house, style, text))
    } else if scanner.peek_byte() == '<' {
      tag = read_tag(edit scanner)
      if tag.name != "para" {
        open.apply(house, tag)
        if runs.is_empty() and not tag.is_closing { after_last_opening = open.effect() }
      } else if tag.is_closing or named is not none or not runs.is_empty() {
        fail tag.mistake("a line has one <para> tag, before its text, and doesn't close it")
      } else {
        named = house.find_paragraph_style(tag.argument)
          else fail tag.mistake("there's no paragraph style \"{tag.argument}\"")
      }
    } else {
      ending = read_ending(edit scanner)
      if runs.is_empty() and ending != :end_of_copy {
        runs.push((after_last_opening else open.effect()).run(house, style, ""))
      }

      return Paragraph { style, is_style_chosen: named is not none, runs, ending }
    }
  }
}

fn read_ending(edit scanner: scan.Scanner) -> Ending {
  for ending in [Ending.crlf, :lf, :cr] {
    if scanner.eat(ending.text) { return ending }
  }

  :end_of_copy
}

fn read_tag(edit scanner: scan.Scanner) -> Tag {
  at = scanner.offset()
  _ = scanner.eat("<")
  is_closing = scanner.eat("/")
  (name, argument) = scanner.eat_until_one_of(ends_tag).cut(' ')
  if not scanner.eat(">") {
    fail Mistake { at, message: "this tag has no >. For a less-than sign, write <<" }
  }

  Tag { name, argument: (argument else "").trim(), is_closing, at }
}

fn Tag.mistake(self, message: Str) -> Mistake { Mistake { at: @at, message } }

fn OpenTags.apply(edit self, house: Sheet, tag: Tag) {
  if tag.name == "char" {
    if tag.is_closing { return close(edit @styles, tag) }
    value = house.find_character_style(tag.argument)
      else fail tag.mistake("there's no character style \"{tag.argument}\"")
    @styles.push(Open { value, at: tag.at })
  } else {
    attribute = Attribute.from_name(tag.name)
      else fail tag.mistake("<{tag.name}> isn't one of para, char, font, size, weight and color")
    edit stack = @manual.get_or_insert(attribute, [])
    if tag.is_closing { return close(edit stack, tag) }
    value = spelling.parse(house.palette, attribute, tag.argument)
      else fail tag.mistake(spelling.complaint(attribute, tag.argument))
    stack.push(Open { value, at: tag.at })
  }
}

fn close<T>(edit stack: List<Open<T>>, tag: Tag) {
  if not tag.argument.is_empty() { fail tag.mistake("expected just </{tag.name}>") }
  if stack.pop() is none { fail tag.mistake("no <{tag.name}> is open here") }
}

fn OpenTags.effect(self) -> Effect {
  var manual = Formatting {}
  for _, stack in @manual {
    if stack.last() is some(innermost) { manual.set(innermost.value) }
  }

  Effect { style: @styles.last()?.value, manual }
}

fn Effect.run(self, house: Sheet, paragraph: ParagraphStyleId, text: Str) -> Run {
  Run { text, look: house.look(paragraph, @style).formatted(@manual), style: @style }
}

// The offset of the first tag that's still open.
fn OpenTags.earliest(self) -> Size? {
  var offsets = @styles.map(tag => tag.at)
  for _, stack in @manual { offsets += stack.map(tag => tag.at) }
  offsets.min()
}
