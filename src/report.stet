// Words the report that goes with the cleaned copy.
import ./document { Document }
import ./look { Value }
import ./near { NearMatch }
import ./sheet { Sheet }

pub fn summary(house: Sheet, original: Document, cleaned: Document) -> Text {
  "Overrides: {override_count(house, original)} before, {override_count(house, cleaned)} after."
}

// A stretch that's tagged in several ways counts as its most cluttered run.
fn override_count(house: Sheet, counted: Document) -> Int {
  counted.paragraphs.sum(paragraph => paragraph.runs.chunks_by(run => run.look).sum(stretch => {
    counts = stretch.map(run => run.overrides(house, paragraph.style).count())
    counts.max() else panic("a stretch has a run")
  }))
}

pub fn near_match(house: Sheet, miss: NearMatch, replacement: Value?) -> Text {
  found = "{miss.found.attribute().name} {house.palette.spell(miss.found)}"
  if replacement is some(value) {
    return "Changed: {found} is now {house.palette.spell(value)} ({places(miss.lines)})."
  }

  nearest = miss.nearest.map(value => house.palette.spell(value)).join(" and ")
  how_near = if miss.nearest.size > 1 { "equally near" } else { "near" }
  "Not changed: {found} is {how_near} {nearest} ({places(miss.lines)})."
}

fn places(lines: [Int]) -> Text {
  noun = if lines.size == 1 { "line" } else { "lines" }
  numbers = lines.map(line => "{line}").join(", ")
  "{noun} {numbers}"
}
