// Picks the named styles that need the fewest overrides.
import ./look { Look }
import ./sheet { CharacterStyleId, ParagraphStyleId, Sheet }

// How many overrides it takes to get the look from these styles.
fn cost(
  house: Sheet,
  paragraph: ParagraphStyleId,
  character: CharacterStyleId?,
  wanted: Look,
) -> Int {
  house.look(paragraph, character).overrides_for(wanted).count()
}

// How much a style sets. Of two new styles that fit equally well, the plainer one is chosen.
fn breadth(house: Sheet, character: CharacterStyleId?) -> Int {
  if character is some(id) { house.character_styles[id].formatting.count() } else { 0 }
}

// Returns none if the text is best left with no character style.
fn best_character_style(
  house: Sheet,
  paragraph: ParagraphStyleId,
  wanted: Look,
  applied: CharacterStyleId?,
) -> CharacterStyleId? {
  // No choice needs fewer overrides.
  claim cost(house, paragraph, result, wanted) <= cost(house, paragraph, none, wanted)
  claim every other: CharacterStyleId {
    if Int(other) < house.character_styles.size {
      cost(house, paragraph, result, wanted) <= cost(house, paragraph, other, wanted)
    }
  }

  // The applied style only gives way to one that's strictly better.
  claim result == applied
    or cost(house, paragraph, result, wanted) < cost(house, paragraph, applied, wanted)

  var best: CharacterStyleId? = none, fewest = cost(house, paragraph, none, wanted)
  for id: CharacterStyleId, _ in house.character_styles {
    invariant fewest == cost(house, paragraph, best, wanted)
    invariant fewest <= cost(house, paragraph, none, wanted)
    invariant every other: CharacterStyleId {
      if Int(other) < Int(id) { fewest <= cost(house, paragraph, other, wanted) }
    }

    needed = cost(house, paragraph, id, wanted)
    if needed < fewest or (needed == fewest and breadth(house, id) < breadth(house, best)) {
      best = id
      fewest = needed
    }
  }

  if cost(house, paragraph, applied, wanted) <= fewest { applied } else { best }
}
