// Picks the named styles that need the fewest overrides.
import ./document { Document, Paragraph, Run }
import ./fit_rules
import ./look { Look }
import ./sheet { CharacterStyleId, ParagraphStyleId, Sheet }

pub fn restyle_all(house: Sheet, original: Document) -> Document {
  claim result.has_byte_order_mark == original.has_byte_order_mark
  claim result.paragraphs.size == original.paragraphs.size
  claim every at, paragraph in original.paragraphs {
    fit_rules.is_restyled(house, paragraph, result.paragraphs[at])
  }

  // Restyling a second time changes nothing.
  claim every paragraph in result.paragraphs { fit_rules.is_settled(house, paragraph) }
  claim every at, paragraph in original.paragraphs {
    if fit_rules.is_settled(house, paragraph) { result.paragraphs[at] == paragraph }
  }

  paragraphs = original.paragraphs.map(paragraph => restyle(house, paragraph).joined())
  Document { has_byte_order_mark: original.has_byte_order_mark, paragraphs }
}

// Gives the paragraph, and each of its runs, the style that fits best.
fn restyle(house: Sheet, paragraph: Paragraph) -> Paragraph {
  // Nothing changes but the styles.
  claim result.ending == paragraph.ending and result.runs.size == paragraph.runs.size
  claim every at, run in paragraph.runs {
    result.runs[at].text == run.text and result.runs[at].look == run.look
  }

  claim fit_rules.is_restyled(house, paragraph, result)
  claim fit_rules.fits_best(house, result)
  claim if fit_rules.fits_best(house, paragraph) { result == paragraph }

  claim result.style == best_paragraph_style(house, paragraph)
  claim every at, run in paragraph.runs {
    result.runs[at].style == best_character_style(house, result.style, run.look, run.style)
  }

  style = best_paragraph_style(house, paragraph)
  runs = paragraph.runs.map(run => Run {
    ..run,
    style: best_character_style(house, style, run.look, run.style),
  })

  proof document.run_by_run(
    paragraph.runs,
    runs,
    (was, now) => now.look == was.look and fit_rules.is_well_styled(house, style, was.style, now),
  )
  Paragraph { style, is_style_chosen: true, runs, ending: paragraph.ending }
}

fn best_paragraph_style(house: Sheet, paragraph: Paragraph) -> ParagraphStyleId {
  claim fit_rules.has_best_style(house, fit_rules.applied_style(paragraph), Paragraph {
    ..paragraph,
    style: result,
  })

  claim fit_rules.suits_if_untagged(house, paragraph, result)

  // No choice needs fewer overrides.
  claim every other: ParagraphStyleId {
    if Int(other) < house.paragraph_styles.size {
      total_for(house, result, paragraph) <= total_for(house, other, paragraph)
    }
  }

  // The applied style only gives way to one that's strictly better.
  claim if paragraph.is_style_chosen {
    result == paragraph.style
      or total_for(house, result, paragraph) < total_for(house, paragraph.style, paragraph)
  }

  costs = stretch_costs(house, paragraph)

  // Snapping can leave two runs alike, and they mustn't count twice in a tie.
  joined = paragraph.joined()
  stretches = joined.runs.chunks_by(run => run.look)
  var best = paragraph.style, fewest = total_cost(costs, paragraph.style)
  var least = tally(house, paragraph.style, paragraph, costs)
  for id: ParagraphStyleId, _ in house.paragraph_styles {
    invariant fewest == total_for(house, best, paragraph)
    invariant least.lost == lost_for(house, best, paragraph)
    invariant least.styled == styled_for(house, best, paragraph)
    invariant every other: ParagraphStyleId {
      if Int(other) < Int(id) {
        (fewest, least.lost, least.styled) <= rank(house, other, paragraph)
      }
    }

    invariant best == paragraph.style
      or (fewest, least.lost, least.styled) < rank(house, paragraph.style, paragraph)

    needed = total_cost(costs, id)
    wins_any_tie = best == paragraph.style and least == Tally {}
    if needed > fewest or (needed == fewest and wins_any_tie) { continue }

    counted = tally(house, id, paragraph, costs)
    wins_tie = needed == fewest
      and counted == least
      and best != paragraph.style
      and upheaval(house, id, stretches, costs) < upheaval(house, best, stretches, costs)
    if needed < fewest or counted.is_below(least) or wins_tie {
      best = id
      fewest = needed
      least = counted
    }
  }

  best
}

spec fn total_for(house: Sheet, style: ParagraphStyleId, paragraph: Paragraph) -> Int {
  fit_rules.total(house, style, document.stretch_looks(paragraph.runs))
}

spec fn lost_for(house: Sheet, style: ParagraphStyleId, paragraph: Paragraph) -> Int {
  claim result >= 0

  if paragraph.is_style_chosen { 0 } else { fit_rules.lost(house, style, paragraph.runs) }
}

spec fn styled_for(house: Sheet, style: ParagraphStyleId, paragraph: Paragraph) -> Int {
  claim result >= 0

  if paragraph.is_style_chosen { 0 } else { fit_rules.left_styled(house, style, paragraph.runs) }
}

spec fn rank(house: Sheet, style: ParagraphStyleId, paragraph: Paragraph) -> (Int, Int, Int) {
  (
    total_for(house, style, paragraph),
    lost_for(house, style, paragraph),
    styled_for(house, style, paragraph),
  )
}

// How many overrides a look needs under each paragraph style, if it has its best character style.
type Costs = List<Int>

fn stretch_costs(house: Sheet, paragraph: Paragraph) -> List<Costs> {
  claim every costs in result { costs.size == house.paragraph_styles.size }
  claim every id: ParagraphStyleId {
    if Int(id) < house.paragraph_styles.size {
      result.map(costs => costs[Int(id)])
        == document.stretch_looks(paragraph.runs).map(wanted => fit_rules.fewest(house, id, wanted))
    }
  }

  paragraph.stretches().map(run => look_costs(house, run.look))
}

// Paragraph styles that get the same attributes wrong cost the same. So the character styles are
// searched at most 16 times, which matters once a campaign has adopted hundreds of each kind.
fn look_costs(house: Sheet, wanted: Look) -> Costs {
  claim result.size == house.paragraph_styles.size
  claim every id: ParagraphStyleId {
    if Int(id) < result.size { result[Int(id)] == fit_rules.fewest(house, id, wanted) }
  }

  var known: [Int?; 16] = [none; 16], costs = Costs()
  for id: ParagraphStyleId, style in house.paragraph_styles {
    invariant every below: Look {
      if known[below.mismatch(wanted)] is some(fewest) {
        fewest == fit_rules.fewest_among(house.character_styles, below, wanted)
      }
    }

    proof fit_rules.only_mismatch_matters(house.character_styles, style.look, wanted)
    wrong = style.look.mismatch(wanted)
    needed =
      known[wrong] else cost(house, id, best_character_style(house, id, wanted, none), wanted)
    known[wrong] = needed
    costs.push(needed)
  }

  costs
}

// How many overrides the paragraph needs in this style, if each stretch has its best character
// style.
fn total_cost(costs: [Costs], style: ParagraphStyleId) -> Int {
  costs.sum(stretch => stretch[Int(style)])
}

// How many characters would lose their applied character style, and how many would be left in one.
type Tally { lost: Int = 0, styled: Int = 0 }

fn Tally.is_below(self, other: Tally) -> Bool { (@lost, @styled) < (other.lost, other.styled) }

// Characters only have a say for a line with no <para> tag, so none are counted for any other.
fn tally(house: Sheet, style: ParagraphStyleId, paragraph: Paragraph, costs: [Costs]) -> Tally {
  proved require if Int(style) < house.paragraph_styles.size {
    (every stretch in costs { Int(style) < stretch.size })
      and costs.map(stretch => stretch[Int(style)]) == document.stretch_looks(paragraph.runs)
        .map(wanted => fit_rules.fewest(house, style, wanted))
  }

  claim result.lost == lost_for(house, style, paragraph)
  claim result.styled == styled_for(house, style, paragraph)

  if paragraph.is_style_chosen { return Tally {} }

  var lost = 0, styled = 0, stretch = 0
  for at, run in paragraph.runs {
    invariant lost == fit_rules.lost(house, style, paragraph.runs[..at])
    invariant styled == fit_rules.left_styled(house, style, paragraph.runs[..at])
    invariant stretch == max(0, document.stretch_looks(paragraph.runs[..at]).size - 1)

    proof document.stretch_of(paragraph.runs, at)
    if at > 0 and paragraph.runs[at - 1].look != run.look { stretch += 1 }
    fewest = costs[stretch][Int(style)]
    keeps_one = run.style is not none and cost(house, style, run.style, run.look) == fewest
    if run.style is not none and not keeps_one { lost += characters_in(run) }
    if keeps_one or cost(house, style, none, run.look) > fewest { styled += characters_in(run) }
  }

  Tally { lost, styled }
}

// A blank line counts as one.
fn characters_in(run: Run) -> Int {
  if run.text.is_empty() { 1 } else { run.text.char_count() }
}

// How many runs would change their character style. This settles a tie between two new paragraph
// styles.
fn upheaval(house: Sheet, style: ParagraphStyleId, stretches: [[Run]], costs: [Costs]) -> Int {
  var changes = 0
  for at, runs in stretches {
    changes += runs.count(run => cost(house, style, run.style, run.look) > costs[at][Int(style)])
  }

  changes
}

// How many overrides it takes to get the look from these styles.
fn cost(
  house: Sheet,
  paragraph: ParagraphStyleId,
  character: CharacterStyleId?,
  wanted: Look,
) -> Int {
  claim result == fit_rules.needed(house, paragraph, character, wanted)

  house.look(paragraph, character).overrides_for(wanted).count()
}

// How much a style sets. Of two new styles that fit equally well, the plainer one is chosen.
fn breadth(house: Sheet, character: CharacterStyleId?) -> Int {
  if character is some(id) { house.character_styles[id].formatting.count() } else { 0 }
}

// Returns none if the text is best left with no character style.
fn best_character_style(
  house: Sheet,
  paragraph: ParagraphStyleId,
  wanted: Look,
  applied: CharacterStyleId?,
) -> CharacterStyleId? {
  // No choice needs fewer overrides.
  claim fit_rules.needed(house, paragraph, result, wanted)
    == fit_rules.fewest(house, paragraph, wanted)
  claim cost(house, paragraph, result, wanted) <= cost(house, paragraph, none, wanted)
  claim every other: CharacterStyleId {
    if Int(other) < house.character_styles.size {
      cost(house, paragraph, result, wanted) <= cost(house, paragraph, other, wanted)
    }
  }

  // The applied style only gives way to one that's strictly better.
  claim result == applied
    or cost(house, paragraph, result, wanted) < cost(house, paragraph, applied, wanted)

  claim (result is not none) == fit_rules.is_left_styled(house, paragraph, applied, wanted)

  var best: CharacterStyleId? = none, fewest = cost(house, paragraph, none, wanted)
  for id: CharacterStyleId, _ in house.character_styles {
    invariant fewest == cost(house, paragraph, best, wanted)
    invariant fewest == fit_rules.fewest_among(
      house.character_styles[..Int(id)],
      house.paragraph_styles[paragraph].look,
      wanted,
    )

    needed = cost(house, paragraph, id, wanted)
    if needed < fewest or (needed == fewest and breadth(house, id) < breadth(house, best)) {
      best = id
      fewest = needed
    }
  }

  if cost(house, paragraph, applied, wanted) <= fewest { applied } else { best }
}
