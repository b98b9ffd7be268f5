// Words the report that goes with the cleaned copy.
import ./document { Paragraph }
import ./look { Value }
import ./near { NearMatch }
import ./places { Places }
import ./sheet { Sheet }
import ./sheet_writer
import ./spelling
import ./suggest { Suggestion }

pub fn summary(house: Sheet, original: [Paragraph], cleaned: [Paragraph]) -> Text {
  "Overrides: {override_count(house, original)} before, {override_count(house, cleaned)} after."
}

// A stretch that's tagged in several ways counts as its most cluttered run.
pub fn override_count(house: Sheet, counted: [Paragraph]) -> Int {
  counted.sum(paragraph => paragraph.stretches().sum(stretch => {
    counts = stretch.map(run => run.overrides(house, paragraph.style).count())
    counts.max() else panic("a stretch has a run")
  }))
}

pub fn near_match(house: Sheet, places: Places, miss: NearMatch, replacement: Value?) -> Text {
  claim result.starts_with(if replacement is none { "Not changed: " } else { "Changed: " })

  found = "{miss.found.attribute().name} {spelling.spell(house.palette, miss.found)}"
  found_at = places.describe(miss.lines)
  if replacement is some(value) {
    return "Changed: {found} is now {spelling.spell(house.palette, value)} ({found_at})."
  }

  nearest = miss.nearest.map(value => spelling.spell(house.palette, value)).join(" and ")
  how_near = if miss.nearest.size > 1 { "equally near" } else { "near" }
  "Not changed: {found} is {how_near} {nearest} ({found_at})."
}

pub fn adoption(adopted: Suggestion) -> Text {
  "Adopted: {adopted.exception.base.kind()} {adopted.name}."
}

// A section that can be pasted into the style sheet as it is.
pub fn suggestion(
  house: Sheet,
  places: Places,
  suggested: Suggestion,
  near_values: Set<Value>,
) -> Text {
  (use, uses) = match suggested.exception.base {
    :paragraph(_) => ("paragraph", "paragraphs")
    :character(_) => ("stretch", "stretches")
  }

  used_at = places.describe(suggested.lines)
  var out = "# For {suggested.lines.size.with_noun(use, uses)} ({used_at})."
  for value in suggested.near_matches(near_values) {
    out.add("\n# Its {value.attribute().name} is a near match, which you may want to snap instead.")
  }

  out + "\n" + sheet_writer.section(house, suggested)
}
