// Finds the sizes and colors that are nearly, but not exactly, house ones.
import ./color { Percentage }
import ./document { Document }
import ./look { Points, Value }
import ./sheet { Sheet }

// How far from a house value a near match can be. The limit itself counts as near.
pub data Tolerance { size: Points, color: Percentage }

// `nearest` has several values if they're equally near. `lines` are where the value was found.
pub data NearMatch { found: Value, nearest: List<Value>, lines: List<Int> }

// The named colors, and every size and color that a style sets.
pub fn house_values(house: Sheet) -> List<Value> {
  var values = Set<Value>()
  for _, named in house.palette.colors { values.add(:color(named)) }
  for style in house.paragraph_styles {
    values.add(:size(style.look.size))
    values.add(:color(style.look.color))
  }

  for style in house.character_styles {
    if style.formatting.size is some(size) { values.add(:size(size)) }
    if style.formatting.color is some(shade) { values.add(:color(shade)) }
  }

  values.keys()
}

// How far apart two sizes or two colors are, in millionths of a point or of a percent. It's none
// beyond the tolerance.
pub fn Tolerance.distance(self, a: Value, b: Value) -> Int? {
  (distance, limit) = match (a, b) {
    (:size(first), :size(second)) => ((first - second).abs().units, @size.units)
    (:color(first), :color(second)) => ((try first.distance(second)).units, @color.units)
    else => return none
  }

  if distance <= limit { distance } else { none }
}

// Returns nothing for a house value, or for one that's near no house value.
pub fn nearest(found: Value, house: [Value], tolerance: Tolerance) -> List<Value> {
  claim result.is_empty()
    == (house.has(found) or house.all(value => tolerance.distance(found, value) is none))
  claim every value in result {
    house.has(value) and is_nearest(value, found, house, tolerance)
  }

  if house.has(found) { return [] }
  least = house.filter_map(value => tolerance.distance(found, value)).min() else return []
  house.filter(value => tolerance.distance(found, value) == least)
}

// The value is within the tolerance of what was found, and no house value is nearer.
pub spec fn is_nearest(value: Value, found: Value, house: [Value], tolerance: Tolerance) -> Bool {
  tolerance.distance(found, value) is some(distance) and every other in house {
    if tolerance.distance(found, other) is some(further) { distance <= further }
  }
}

// Lists each near match once, in the order that they first appear.
pub fn find(house: Sheet, original: Document, tolerance: Tolerance) -> List<NearMatch> {
  var lines_by_value = Map<Value, List<Int>>()
  for index, paragraph in original.paragraphs {
    for run in paragraph.runs {
      for value in [Value.size(run.look.size), :color(run.look.color)] {
        edit lines = lines_by_value.get_or_insert(value, [])
        if lines.last() != index + 1 { lines.push(index + 1) }
      }
    }
  }

  values = house_values(house)
  lines_by_value
    .map((found, lines) => NearMatch { found, nearest: nearest(found, values, tolerance), lines })
    .filter(candidate => not candidate.nearest.is_empty())
}
