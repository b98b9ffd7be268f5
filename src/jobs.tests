// Makes up a valid style sheet, and cluttered copy for it, from a seed. Each job draws on only a
// few values, so that matches and ties are common.
import random { Rng }

pub data Job { sheet: Text, text: Text }
pub data Campaign { sheet: Text, texts: List<Text> }

type Tag { name: Text, argument: Text }

// Names start with, end with and differ only in case from one another, so that only an exact
// comparison tells them apart.
const style_names: List<Text> = ["Body", "Body Bold", "body", "Bo", "Bold"]
const color_names: List<Text> = ["Red", "Red Dark", "red", "Dark"]
const fonts: List<Text> = ["Gill", "Gill Sans", "gill", "Sans"]

// These have equal values, near matches, ties, and values on both sides of the usual tolerances.
const sizes: List<Text> = ["10", "10.0pt", "9.5", "9.75", "10.25 pt", "10.5", "10.500001", "100"]

const colors: List<Text> = [
  "#F00",
  "#ff0000",
  "#F80000",
  "#F70000",
  "#FF0400",
  "#FF0008",
  "#123",
  "#112234",
  "cmyk(0, 0, 0, 100)",
  "CMYK(0%,0%,0%,97%)",
  "cmyk(1.5, 0, 0, 98.5)",
  "cmyk(0, 3.000001, 0, 100)",
  "cmyk(0, 0, 2, 100)",
]

const weights: List<Text> = [
  "thin", "extralight", "light", "regular", "medium", "semibold", "Bold", "extrabold", "black",
  "100", "200", "300", "400", "500", "600", "650", "700", "800", "900", "1000",
]

const words: List<Text> = ["a", "b", "é>", " ", "<<", ""]
const endings: List<Text> = ["\n", "\r\n", "\r"]

pub fn job(seed: u64, repeats: Int = 0) -> Job {
  made = made_up(seed, 1, repeats)
  Job { sheet: made.sheet, text: made.texts[0] }
}

// Each copy ends with a line ending, and none starts with an LF, so they can be joined. The last is
// the same as the first, so that its exceptions recur.
pub fn campaign(seed: u64) -> Campaign {
  made = made_up(seed, 2, 2)
  texts = made.texts.map(text => "\r{text}\n")
  Campaign { sheet: made.sheet, texts: texts + texts[..1] }
}

// Each copy ends with `repeats` more lines, which all have the same look under different styles.
fn made_up(seed: u64, copies: Size, repeats: Int) -> Campaign {
  var rng = random.new(seed)
  named = some_of(edit rng, color_names, rng.below(4))
  paragraphs = some_of(edit rng, style_names, 1 + rng.below(5))
  characters = some_of(edit rng, style_names, rng.below(5))
  choices = [
    tags("font", some_of(edit rng, fonts, 2)),
    tags("size", some_of(edit rng, sizes, 2)),
    tags("weight", some_of(edit rng, weights, 2)),
    tags("color", some_of(edit rng, colors, 2) + named.first_items(1)),
  ]

  var sections: List<Text> = ["[colors]\n"]
  for name in named { sections[0].add("{name} = {one_of(edit rng, colors)}\n") }
  sections += styles(edit rng, "paragraph", paragraphs, choices)
  sections += styles(edit rng, "character", characters, choices)
  rng.shuffle(edit sections)

  strays = tags("font", some_of(edit rng, fonts, 1))
    + tags("size", some_of(edit rng, sizes, 2))
    + tags("weight", some_of(edit rng, weights, 2))
    + tags("color", some_of(edit rng, colors, 3) + named)
  openings = choices.flat_map(each => each + each) + strays + tags("char", characters + characters)
  var texts = List.filled_by(copies, _ => cluttered(edit rng, paragraphs, openings))

  var piled: Text = "b"
  for choice in choices {
    tag = one_of(edit rng, choice + strays.filter(stray => stray.name == choice[0].name))
    piled = wrapped(piled, tag)
  }

  for edit text in texts {
    for _ in 0..repeats {
      text.add(in_any_styles(edit rng, piled, paragraphs, characters))
    }
  }

  Campaign { sheet: sections.join("\n"), texts }
}

// A style is only based on an earlier one, so there's no circle.
fn styles(edit rng: Rng, kind: Str, names: [Text], choices: [List<Tag>]) -> List<Text> {
  var sections = List<Text>()
  for at, name in names {
    has_parent = at > 0 and rng.below(3) > 0
    var entries = List<Text>()
    if has_parent { entries.push("based on = {one_of(edit rng, names[..at])}\n") }
    for choice in choices {
      if (kind == "paragraph" and not has_parent) or rng.below(5) < 2 {
        setting = one_of(edit rng, choice)
        entries.push("{setting.name} = {setting.argument}\n")
      }
    }

    rng.shuffle(edit entries)
    sections.push("[{kind} {name}]\n" + entries.join(""))
  }

  sections
}

fn cluttered(edit rng: Rng, paragraphs: [Text], openings: [Tag]) -> Text {
  var text = "", open = List<Tag>()
  for line in 0..6 {
    if line > 0 { text.add(one_of(edit rng, endings)) }
    is_blank = rng.below(3) == 0
    var pieces = List<Text>()
    for _ in 0..rng.below(7) {
      if rng.below(6) < open.size {
        pieces.push("</{open.remove(rng.below(open.size)).name}>")
      } else {
        tag = one_of(edit rng, openings)
        pieces.push("<{tag.name} {tag.argument}>")
        open.push(tag)
      }

      if not is_blank { pieces.push(one_of(edit rng, words)) }
    }

    // With no text to come before, <para> can go anywhere among the other tags.
    place = if is_blank { rng.below(pieces.size + 1) } else { 0 }
    if rng.below(3) > 0 {
      pieces.insert(place, "<para {one_of(edit rng, paragraphs)}>")
    }

    text.add(pieces.join(""))
  }

  for tag in open { text.add("</{tag.name}>") }
  text
}

// A new line that has the text, with or without plain text before it.
fn in_any_styles(edit rng: Rng, text: Text, paragraphs: [Text], characters: [Text]) -> Text {
  paragraph = one_of(edit rng, paragraphs)
  lead = "a".repeat(rng.below(3))
  styled = one_of(edit rng, tags("char", characters).map(tag => wrapped(text, tag)) + [text])
  "\n<para {paragraph}>{lead}{styled}"
}

fn wrapped(text: Str, tag: Tag) -> Text { "<{tag.name} {tag.argument}>{text}</{tag.name}>" }

fn tags(name: Str, arguments: [Text]) -> List<Tag> {
  arguments.map(argument => Tag { name, argument })
}

fn one_of<T: Copy>(edit rng: Rng, items: [T]) -> T { items[rng.below(items.size)] }

fn some_of(edit rng: Rng, take items: List<Text>, count: Int) -> List<Text> {
  rng.shuffle(edit items)
  items.truncate(count)
  items
}
