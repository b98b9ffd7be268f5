// Colors, for the screen and for print.

pub type Percentage = Decimal(6)
pub type Ink = Percentage where 0 <= it <= 100

// An RGB color never equals a CMYK one, since converting between them depends on the press.
pub type Color = rgb(u8, u8, u8) | cmyk(Ink, Ink, Ink, Ink)

// The house colors, by name.
pub data Palette { colors: Map<Text, Color> = Map() }

// Returns the first, if the color has several names.
pub fn Palette.name_of(self, wanted: Color) -> Text? {
  for name, house_color in @colors {
    if house_color == wanted { return name }
  }

  none
}

// Whether the text is meant to spell a color out, and so can't be a house color's name.
pub fn is_literal(text: Str) -> Bool {
  text.starts_with("#") or text.lower_ascii().starts_with("cmyk(")
}

// Reads #C8102E, #F00 or cmyk(0, 100, 80, 5).
pub fn parse(text: Str) -> Color? {
  if text.strip_prefix("#") is some(digits) { return parse_hex(digits) }
  lowered = text.lower_ascii()
  inside = try (try lowered.strip_prefix("cmyk(")).strip_suffix(")")
  inks = inside.split(',').map(part => parse_ink(part))
  [some(cyan), some(magenta), some(yellow), some(black)] = inks else return none
  :cmyk(cyan, magenta, yellow, black)
}

fn parse_hex(digits: Str) -> Color? {
  number = try digits.parse_digits(16)
  match digits.size {
    3 => :rgb(u8(number / 256 * 17), u8(number / 16 % 16 * 17), u8(number % 16 * 17))
    6 => :rgb(u8(number / 65536), u8(number / 256 % 256), u8(number % 256))
    else => none
  }
}

fn parse_ink(text: Str) -> Ink? { Ink.of(try Percentage.read(text.trim().trim_suffix("%"))) }

fn spell_ink(ink: Percentage) -> Text { ink.text().without_trailing_zeros() }

pub fn Color.spelling(self) -> Text {
  match self {
    :rgb(red, green, blue) => "#{red.hex(2)}{green.hex(2)}{blue.hex(2)}".upper_ascii()
    :cmyk(cyan, magenta, yellow, black) => {
      "cmyk({spell_ink(cyan)}, {spell_ink(magenta)}, {spell_ink(yellow)}, {spell_ink(black)})"
    }
  }
}

// The largest difference in any one channel, as a percentage of its range. It's none between an RGB
// and a CMYK color.
pub fn Color.distance(self, other: Color) -> Percentage? {
  claim every limit: Percentage {
    (result is some(distance) and distance <= limit) == @is_within(other, limit)
  }

  match (self, other) {
    (:rgb(r1, g1, b1), :rgb(r2, g2, b2)) => {
      steps = max((Int(r1) - r2).abs(), max((Int(g1) - g2).abs(), (Int(b1) - b2).abs()))

      // Rounding up keeps a color that's just outside a tolerance outside it.
      Percentage.units((steps * 100_000_000).ceil_div(255))
    }
    (:cmyk(c1, m1, y1, k1), :cmyk(c2, m2, y2, k2)) => {
      max(max(gap(c1, c2), gap(m1, m2)), max(gap(y1, y2), gap(k1, k2)))
    }
    else => none
  }
}

// They're of one kind, and no channel or ink differs by more than the limit.
pub spec fn Color.is_within(self, other: Color, limit: Percentage) -> Bool {
  match (self, other) {
    (:rgb(r1, g1, b1), :rgb(r2, g2, b2)) => every steps in [
      Int(r1) - r2,
      Int(g1) - g2,
      Int(b1) - b2,
    ] {
      steps.abs() * 100 * 1_000_000 <= limit.units * 255
    }
    (:cmyk(c1, m1, y1, k1), :cmyk(c2, m2, y2, k2)) => every (a, b) in [
      (c1, c2),
      (m1, m2),
      (y1, y2),
      (k1, k2),
    ] {
      (a.units - b.units).abs() <= limit.units
    }
    else => false
  }
}

fn gap(a: Percentage, b: Percentage) -> Percentage { (a - b).abs() }
