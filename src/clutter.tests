// Builds valid but cluttered copy for the sample sheet, from generated steps.

pub table Opening | tag: Str | argument: Str {
  strong          | "char"   | "Strong"
  price           | "char"   | "Price"
  garamond        | "font"   | "Garamond"
  futura          | "font"   | "Futura"
  script          | "font"   | "Brush Script"
  ten             | "size"   | "10"
  nearly_ten      | "size"   | "10.2"
  fourteen        | "size"   | "14"
  eighteen        | "size"   | "18"
  twenty_four     | "size"   | "24"
  regular         | "weight" | "regular"
  bold            | "weight" | "bold"
  ink             | "color"  | "Ink"
  red             | "color"  | "Brand Red"
  nearly_red      | "color"  | "#C9112E"
  blue            | "color"  | "#0000FF"
}

pub table LineStart | text: Str {
  untagged          | "\n"
  after_cr          | "\r"
  subhead           | "\r\n<para Subhead>"
  headline          | "\n<para Headline>"
}

pub table Word | text: Str {
  letter       | "a"
  accented     | "é >"
  space        | " "
  less_than    | "<<"
  nothing      | ""
}

pub type Step = open(Opening, Word) | close(u8, Word) | wrap(Opening, Word) | line(LineStart, Word)

pub fn cluttered(steps: [Step]) -> Text {
  var text = "", open = List<Opening>()
  for step in steps {
    match step {
      :open(opening, word) => {
        text.add("<{opening.tag} {opening.argument}>{word.text}")
        open.push(opening)
      }
      :close(which, word) => {
        if not open.is_empty() { text.add("</{open.remove(Int(which) % open.size).tag}>") }
        text.add(word.text)
      }
      :wrap(opening, word) =>
        text.add("<{opening.tag} {opening.argument}>b</{opening.tag}>{word.text}")
      :line(start, word) => text.add(start.text + word.text)
    }
  }

  for opening in open { text.add("</{opening.tag}>") }
  text
}
