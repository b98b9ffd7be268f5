// Finds the sizes and colors that are nearly, but not exactly, house ones.
import ./color { Color, Percentage }
import ./document { Paragraph, Run }
import ./look { Points, Value }
import ./sheet { CharacterStyle, ParagraphStyle, Sheet }

// How far from a house value a near match can be. The limit itself counts as near.
pub data Tolerance { size: Points, color: Percentage }

// `nearest` has several values if they're equally near. `lines` are where the value was found.
pub data NearMatch { found: Value, nearest: List<Value>, lines: List<Int> }

// The named colors, and every size and color that a style sets.
pub spec fn is_house_value(house: Sheet, value: Value) -> Bool {
  is_named(house.palette.colors.values(), value)
    or is_in_paragraph_style(house.paragraph_styles, value)
    or is_in_character_style(house.character_styles, value)
}

spec fn is_named(colors: [Color], value: Value) -> Bool {
  value is :color(shade) and colors.has(shade)
}

spec fn is_in_paragraph_style(styles: [ParagraphStyle], value: Value) -> Bool {
  any style in styles {
    value == :size(style.look.size) or value == :color(style.look.color)
  }
}

spec fn is_in_character_style(styles: [CharacterStyle], value: Value) -> Bool {
  any style in styles {
    (value is :size(size) and style.formatting.size == size)
      or (value is :color(shade) and style.formatting.color == shade)
  }
}

pub fn house_values(house: Sheet) -> List<Value> {
  claim every value: Value { result.has(value) == is_house_value(house, value) }

  var values = Set<Value>()
  colors = house.palette.colors.values()
  for at, named in colors {
    invariant every value: Value { values.has(value) == is_named(colors[..at], value) }

    values.add(:color(named))
  }

  for at, style in house.paragraph_styles {
    invariant every value: Value {
      values.has(value)
        == (is_named(colors, value) or is_in_paragraph_style(house.paragraph_styles[..at], value))
    }

    values.add(:size(style.look.size))
    values.add(:color(style.look.color))
  }

  for at, style in house.character_styles {
    invariant every value: Value {
      values.has(value)
        == (is_named(colors, value)
          or is_in_paragraph_style(house.paragraph_styles, value)
          or is_in_character_style(house.character_styles[..at], value))
    }

    if style.formatting.size is some(size) { values.add(:size(size)) }
    if style.formatting.color is some(shade) { values.add(:color(shade)) }
  }

  values.keys()
}

// How far apart two sizes or two colors are, in millionths of a point or of a percent. It's none
// beyond the tolerance.
pub fn Tolerance.distance(self, a: Value, b: Value) -> Int? {
  claim match (a, b) {
    (:size(first), :size(second)) => {
      apart = max(first.units, second.units) - min(first.units, second.units)
      if apart <= @size.units { result == apart } else { result is none }
    }
    (:color(first), :color(second)) => if first.is_within(second, @color) {
      result == first.distance(second)?.units and result is not none
    } else {
      result is none
    }
    else => result is none
  }

  (distance, limit) = match (a, b) {
    (:size(first), :size(second)) => ((first - second).abs().units, @size.units)
    (:color(first), :color(second)) => ((try first.distance(second)).units, @color.units)
    else => return none
  }

  if distance <= limit { distance } else { none }
}

// Returns nothing for a house value, or for one that's near no house value.
pub fn nearest(found: Value, house: [Value], tolerance: Tolerance) -> List<Value> {
  claim result.is_empty()
    == (house.has(found) or house.all(value => tolerance.distance(found, value) is none))
  claim every value in result {
    house.has(value) and is_nearest(value, found, house, tolerance)
  }

  claim every value in house {
    if not house.has(found) and is_nearest(value, found, house, tolerance) { result.has(value) }
  }

  if house.has(found) { return [] }
  least = house.filter_map(value => tolerance.distance(found, value)).min() else return []
  house.filter(value => tolerance.distance(found, value) == least)
}

// The value is within the tolerance of what was found, and no house value is nearer.
pub spec fn is_nearest(value: Value, found: Value, house: [Value], tolerance: Tolerance) -> Bool {
  tolerance.distance(found, value) is some(distance) and every other in house {
    if tolerance.distance(found, other) is some(further) { distance <= further }
  }
}

// It isn't a house value, but is within the tolerance of one.
pub spec fn is_near_match(found: Value, house: Sheet, tolerance: Tolerance) -> Bool {
  not is_house_value(house, found) and any value: Value {
    is_house_value(house, value) and tolerance.distance(found, value) is not none
  }
}

// This line, counting from 1, has that size or color in its text, or is blank and has it.
pub spec fn is_on_line(value: Value, paragraphs: [Paragraph], line: Int) -> Bool {
  1 <= line <= paragraphs.size and shows(paragraphs[line - 1].runs, value)
}

spec fn shows(runs: [Run], value: Value) -> Bool {
  any run in runs {
    value == :size(run.look.size) or value == :color(run.look.color)
  }
}

// Every near match is listed with each line that has it, and nothing else is listed.
pub spec fn lists_near_matches(
  misses: [NearMatch],
  house: Sheet,
  original: [Paragraph],
  tolerance: Tolerance,
) -> Bool {
  every value: Value {
    every line: Int {
      (any miss in misses { miss.found == value and miss.lines.has(line) })
        == (is_near_match(value, house, tolerance) and is_on_line(value, original, line))
    }
  }
}

// Lists each near match once, in the order that they first appear.
pub fn find(house: Sheet, original: [Paragraph], tolerance: Tolerance) -> List<NearMatch> {
  claim lists_near_matches(result, house, original, tolerance)

  // Each is said to be near just the house values that it's nearest to.
  claim every miss in result {
    every value: Value {
      miss.nearest.has(value)
        == (is_house_value(house, value)
          and is_nearest(value, miss.found, house_values(house), tolerance))
    }
  }

  values = house_values(house)
  lines_by_value(original)
    .map((found, lines) => NearMatch { found, nearest: nearest(found, values, tolerance), lines })
    .filter(candidate => not candidate.nearest.is_empty())
}

// The lines that each size and color is on.
fn lines_by_value(paragraphs: [Paragraph]) -> Map<Value, List<Int>> {
  claim every value: Value {
    every line: Int {
      is_noted(result, value, line) == is_on_line(value, paragraphs, line)
    }
  }

  var found = Map<Value, List<Int>>()
  for index, paragraph in paragraphs { note_line(edit found, paragraph.runs, index + 1) }

  found
}

fn note_line(edit found: Map<Value, List<Int>>, runs: [Run], line: Int) {
  claim every value: Value {
    every other: Int {
      is_noted(found, value, other)
        == (is_noted(old found, value, other) or (other == line and shows(runs, value)))
    }
  }

  for run in runs {
    note(edit found, :size(run.look.size), line)
    note(edit found, :color(run.look.color), line)
  }
}

fn note(edit found: Map<Value, List<Int>>, seen: Value, line: Int) {
  claim every value: Value {
    every other: Int {
      is_noted(found, value, other)
        == (is_noted(old found, value, other) or (other == line and value == seen))
    }
  }

  edit lines = found.get_or_insert(seen, [])
  if lines.last() != line { lines.push(line) }
}

spec fn is_noted(found: Map<Value, List<Int>>, value: Value, line: Int) -> Bool {
  found.get(value) is some(lines) and lines.has(line)
}
