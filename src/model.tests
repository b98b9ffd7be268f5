// A slow, plain model of copy in the sample sheet, written from README.md. It calls none of the
// program's code, and only knows the spellings that clutter.tests uses.

// Font, size, weight and color. An empty one isn't set.
pub type Values = List<Text>

pub data Letter { char: Char, values: Values, style: Text }
pub data Line { style: Text = "Body", letters: List<Letter> = [] }

const attributes: List<Text> = ["font", "size", "weight", "color"]
pub const paragraph_styles: List<Text> = ["Body", "Subhead", "Headline"]
const character_styles: List<Text> = ["", "Strong", "Price"]

fn set_by(style: Str) -> Values {
  match style {
    "Body" => ["Garamond", "10", "regular", "Ink"]
    "Subhead" => ["Futura", "14", "bold", "Ink"]
    "Headline" => ["Futura", "24", "bold", "Brand Red"]
    "Strong" => ["", "", "bold", ""]
    "Price" => ["", "", "bold", "Brand Red"]
    "" => ["", "", "", ""]
    else => panic("that style isn't in the sample sheet")
  }
}

fn styled(paragraph: Str, character: Str) -> Values {
  List.filled_by(4, at => if set_by(character)[at] == "" {
    set_by(paragraph)[at]
  } else {
    set_by(character)[at]
  })
}

pub fn lines(text: Str) -> List<Line> {
  var result = List<Line>(), open = List<(Text, Text)>()
  for source in text.replace("\r\n", "\n").replace("\r", "\n").split('\n') {
    var line = Line {}, tag: Text? = none
    for char in source.chars {
      if tag is none and char == '<' {
        tag = ""
      } else if tag is none or char == '<' {
        tag = none
        line.letters.push(letter(char, line.style, open))
      } else if char == '>' {
        whole = tag.take() else panic("a tag is being read")
        (name, argument) = whole.cut(' ')
        if argument is some(value) {
          if name == "para" { line.style = value } else { open.push((name, value)) }
        } else {
          open.remove(open.find_last_where(pair => pair.0 == name[1..]) else panic("it isn't open"))
        }
      } else if edit tag is some(so_far) {
        so_far.push_char(char)
      }
    }

    result.push(line)
  }

  result
}

fn letter(char: Char, paragraph: Str, open: [(Text, Text)]) -> Letter {
  var style = ""
  for (name, value) in open {
    if name == "char" { style = value }
  }

  var values = styled(paragraph, style)
  for (name, value) in open {
    if attributes.find(name) is some(at) { values[at] = value }
  }

  Letter { char, values, style }
}

pub fn overrides(paragraph: Str, character: Str, values: Values) -> Int {
  given = styled(paragraph, character)
  [0, 1, 2, 3].count(at => given[at] != values[at])
}

pub fn fewest(paragraph: Str, values: Values) -> Int {
  character_styles.map(style => overrides(paragraph, style, values)).min()
    else panic("there are three")
}

pub fn Line.fewest_in(self, paragraph: Str) -> Int {
  var stretches = @letters.map(each => each.values)
  stretches.dedup()
  stretches.sum(values => fewest(paragraph, values))
}

pub fn appearance(text: Str) -> List<List<(Char, Values)>> {
  lines(text).map(line => line.letters.map(each => (each.char, each.values)))
}
