// How fonts, sizes, weights and colors are spelled in copy, in style sheets and in reports.
import ./color { Palette }
import ./look { Attribute, Points, TypeSize, Value, Weight }

table WeightName | weight: Weight {
  thin           | 100
  extralight     | 200
  light          | 300
  regular        | 400
  medium         | 500
  semibold       | 600
  bold           | 700
  extrabold      | 800
  black          | 900
}

// Whether the name of a font, a style or a color can be written in a tag and read back.
pub fn is_name(text: Str) -> Bool {
  not text.is_empty()
    and text == text.trim()
    and text.char_list().all(char => char is not '<' | '>' and not char.is_unsafe_to_print())
}

// A # that's a word on its own was meant as a comment, and not as part of a font's name.
fn has_comment(text: Str) -> Bool { text.split_in(ascii_set(" \t")).any(word => word == "#") }

pub fn parse(palette: Palette, attribute: Attribute, text: Str) -> Value? {
  match attribute {
    :font => if is_name(text) and not has_comment(text) { :font(text) } else { none }
    :size => :size(try TypeSize.of(try Points.read(text.trim_suffix("pt").trim_end())))
    :weight => :weight(try parse_weight(text))
    :color => :color(
      if color.is_literal(text) { try color.parse(text) } else { try palette.colors.get(text) }
    )
  }
}

fn parse_weight(text: Str) -> Weight? {
  if WeightName.from_name(text.lower_ascii()) is some(named) { return named.weight }
  Weight.of(try text.parse_digits(10))
}

// Says why `parse` refused the text.
pub fn complaint(attribute: Attribute, text: Str) -> Text {
  if attribute == :font and has_comment(text) {
    return "\"{text}\" isn't a font: a name can't have # as a word on its own"
  }

  "\"{text}\" isn't a {attribute.name}: expected {expected(attribute)}"
}

table expected(attribute: Attribute) -> Str {
  :font   => "a name without <, > or control characters"
  :size   => "a number of points above 0, with at most 6 decimal places"
  :weight => "a name such as regular or bold, or a number from 1 to 1000"
  :color  => "a house color, #RRGGBB or cmyk(C, M, Y, K)"
}

// Uses a name wherever there's one for exactly this value.
pub fn spell(palette: Palette, value: Value) -> Text {
  match value {
    :font(font) => font
    :size(size) => size.text().without_trailing_zeros()
    :weight(weight) => {
      named = WeightName.all.first_where(named => named.weight == weight) else return "{weight}"
      named.name
    }
    :color(shade) => palette.name_of(shade) else shade.spelling()
  }
}
