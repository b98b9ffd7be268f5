// Picks the named styles that need the fewest overrides.
import ./document { Document, Paragraph, Run }
import ./fit_rules
import ./look { Look }
import ./sheet { CharacterStyleId, ParagraphStyleId, Sheet }

pub fn restyle_all(house: Sheet, original: Document) -> Document {
  claim result.has_byte_order_mark == original.has_byte_order_mark
  claim result.paragraphs.size == original.paragraphs.size
  claim every at, paragraph in original.paragraphs {
    fit_rules.is_restyled(house, paragraph, result.paragraphs[at])
  }

  // Restyling a second time changes nothing.
  claim every paragraph in result.paragraphs { fit_rules.is_settled(house, paragraph) }
  claim every at, paragraph in original.paragraphs {
    if fit_rules.is_settled(house, paragraph) { result.paragraphs[at] == paragraph }
  }

  paragraphs = original.paragraphs.map(paragraph => restyle(house, paragraph).joined())
  Document { has_byte_order_mark: original.has_byte_order_mark, paragraphs }
}

// Gives the paragraph, and each of its runs, the style that fits best.
fn restyle(house: Sheet, paragraph: Paragraph) -> Paragraph {
  // Nothing changes but the styles.
  claim result.ending == paragraph.ending and result.runs.size == paragraph.runs.size
  claim every at, run in paragraph.runs {
    result.runs[at].text == run.text and result.runs[at].look == run.look
  }

  claim fit_rules.is_restyled(house, paragraph, result)
  claim fit_rules.fits_best(house, result)
  claim if fit_rules.fits_best(house, paragraph) { result == paragraph }

  claim result.style == best_paragraph_style(house, paragraph)
  claim every at, run in paragraph.runs {
    result.runs[at].style == best_character_style(house, result.style, run.look, run.style)
  }

  style = best_paragraph_style(house, paragraph)
  runs = paragraph.runs.map(run => Run {
    ..run,
    style: best_character_style(house, style, run.look, run.style),
  })

  proof document.run_by_run(
    paragraph.runs,
    runs,
    (was, now) => now.look == was.look and fit_rules.is_well_styled(house, style, was.style, now),
  )
  Paragraph { style, is_style_chosen: true, runs, ending: paragraph.ending }
}

fn best_paragraph_style(house: Sheet, paragraph: Paragraph) -> ParagraphStyleId {
  require Int(paragraph.style) < house.paragraph_styles.size

  claim fit_rules.has_best_style(house, fit_rules.applied_style(paragraph), Paragraph {
    ..paragraph,
    style: result,
  })

  claim fit_rules.suits_if_untagged(house, paragraph, result)

  // No choice needs fewer overrides.
  claim every other: ParagraphStyleId {
    if Int(other) < house.paragraph_styles.size {
      total_for(house, result, paragraph) <= total_for(house, other, paragraph)
    }
  }

  // The applied style only gives way to one that's strictly better.
  claim if paragraph.is_style_chosen {
    result == paragraph.style
      or total_for(house, result, paragraph) < total_for(house, paragraph.style, paragraph)
  }

  line = Line(house, paragraph)
  own = paragraph.style  // With no <para> tag, this is the sheet's first.

  // This is the order of preference. Each step chooses among the styles that are still level.
  var level = line.with_fewest_overrides()
  spec cheapest = level
  if not paragraph.is_style_chosen {
    // This only saves time: plain text is common, and hundreds of styles may be level for it.
    if level.has(own) and line.lost_and_styled_characters(own) == (0, 0) { return own }
    level = line.with_fewest_lost_then_styled_characters(level)
    proof fit_rules.narrowing_suits(house, paragraph, cheapest, level)
  }

  if level.has(own) { return own }

  // In a full tie, this takes the earliest in the sheet.
  level.min_by(style => line.character_style_changes(style)) else panic("some style is level")
}

spec fn total_for(house: Sheet, style: ParagraphStyleId, paragraph: Paragraph) -> Int {
  fit_rules.total(house, style, document.stretch_looks(paragraph.runs))
}

// How many overrides a look needs under each paragraph style, if it has its best character style.
type Costs = List<Int>

// The runs all have one look, and the costs are that look's.
type Stretch { runs: [Run], costs: Costs }

// A paragraph that's ready to be tried in each of the sheet's styles.
type Line { house: read Sheet, paragraph: read Paragraph, stretches: List<Stretch> }
  claim runs_of(@stretches) == @paragraph.runs
  claim every stretch in @stretches { is_costed(@house, stretch) }
  claim @stretches.map(stretch => stretch.runs[0].look) == document.stretch_looks(@paragraph.runs)

spec fn runs_of(stretches: [Stretch]) -> [Run] { stretches.flat_map(stretch => stretch.runs) }

spec fn is_costed(house: Sheet, stretch: Stretch) -> Bool {
  document.has_one_look(stretch.runs)
    and stretch.costs.size == house.paragraph_styles.size
    and every id: ParagraphStyleId {
      if Int(id) < stretch.costs.size {
        stretch.costs[Int(id)] == fit_rules.fewest(house, id, stretch.runs[0].look)
      }
    }
}

fn Line.new(house: Sheet, paragraph: Paragraph) -> Line {
  stretches =
    paragraph.stretches().map(runs => Stretch { runs, costs: look_costs(house, runs[0].look) })
  Line { house, paragraph, stretches }
}

// Paragraph styles that get the same attributes wrong cost the same. So the character styles are
// searched at most 16 times, which matters once a campaign has adopted hundreds of each kind.
fn look_costs(house: Sheet, wanted: Look) -> Costs {
  claim result.size == house.paragraph_styles.size
  claim every id: ParagraphStyleId {
    if Int(id) < result.size { result[Int(id)] == fit_rules.fewest(house, id, wanted) }
  }

  var known: [Int?; 16] = [none; 16], costs = Costs()
  costs.reserve(house.paragraph_styles.size)
  for id: ParagraphStyleId, style in house.paragraph_styles {
    invariant every below: Look {
      if known[below.mismatch(wanted)] is some(fewest) {
        fewest == fit_rules.fewest_among(house.character_styles, below, wanted)
      }
    }

    proof fit_rules.only_mismatch_matters(house.character_styles, style.look, wanted)
    wrong = style.look.mismatch(wanted)
    needed =
      known[wrong] else cost(house, id, best_character_style(house, id, wanted, none), wanted)
    known[wrong] = needed
    costs.push(needed)
  }

  costs
}

// Lists the paragraph styles in the sheet's order.
fn Line.with_fewest_overrides(self) -> List<ParagraphStyleId> {
  claim fit_rules.need_fewest_overrides(@house, @paragraph.runs, result)

  var level = List<ParagraphStyleId>(), fewest = 0
  level.reserve(@house.paragraph_styles.size)
  for style: ParagraphStyleId, _ in @house.paragraph_styles {
    invariant level.is_empty() == (Int(style) == 0)
    invariant every kept in level {
      Int(kept) < Int(style) and total_for(@house, kept, @paragraph) == fewest
    }

    // Each style that was passed over needs more.
    invariant every other: ParagraphStyleId {
      if Int(other) < Int(style) {
        level.has(other) or fewest < total_for(@house, other, @paragraph)
      }
    }

    keep_fewest(edit level, edit fewest, style, @overrides(style))
  }

  level
}

fn Line.with_fewest_lost_then_styled_characters(
  self,
  styles: [ParagraphStyleId],
) -> List<ParagraphStyleId> {
  proved require styles.size > 0

  claim fit_rules.lose_and_style_fewest(@house, @paragraph.runs, styles, result)

  var level = List<ParagraphStyleId>(), fewest = (0, 0)
  level.reserve(styles.size)
  for at, style in styles {
    invariant level.is_empty() == (at == 0)
    invariant every kept in level {
      styles.has(kept) and fit_rules.lost_and_styled(@house, kept, @paragraph.runs) == fewest
    }

    invariant every other in styles[..at] {
      level.has(other) or fewest < fit_rules.lost_and_styled(@house, other, @paragraph.runs)
    }

    keep_fewest(edit level, edit fewest, style, @lost_and_styled_characters(style))
  }

  level
}

// Weighs one more style against those that are level so far, which all have the count `fewest`.
fn keep_fewest<Count: Ordered + Plain>(
  edit level: List<ParagraphStyleId>,
  edit fewest: Count,
  style: ParagraphStyleId,
  count: Count,
) {
  if level.is_empty() or count < fewest {
    level.clear()
    fewest = count
  }

  if count == fewest { level.push(style) }
}

// How many overrides the line needs in this style, if each stretch has its best character style.
fn Line.overrides(self, style: ParagraphStyleId) -> Int {
  proved require Int(style) < @house.paragraph_styles.size

  claim result == total_for(@house, style, @paragraph)

  @stretches.sum(stretch => stretch.costs[Int(style)])
}

// How many characters would lose their applied character style, and how many would be left in one.
// Pairs are compared in that order. Counting both in one pass is quicker, and so is inlining it.
inline fn Line.lost_and_styled_characters(self, style: ParagraphStyleId) -> (Int, Int) {
  claim result == fit_rules.lost_and_styled(@house, style, @paragraph.runs)

  var lost = 0, styled = 0
  for index, stretch in @stretches {
    invariant (lost, styled)
      == fit_rules.lost_and_styled(@house, style, runs_of(@stretches[..index]))

    fewest = stretch.costs[Int(style)]
    for at, run in stretch.runs {
      invariant (lost, styled) == fit_rules.lost_and_styled(
        @house,
        style,
        runs_of(@stretches[..index]) + stretch.runs[..at],
      )

      keeps_one = run.style is not none and cost(@house, style, run.style, run.look) == fewest
      if run.style is not none and not keeps_one { lost += characters_in(run) }
      if keeps_one or cost(@house, style, none, run.look) > fewest { styled += characters_in(run) }
    }
  }

  (lost, styled)
}

// How many runs would gain, lose or change their character style.
fn Line.character_style_changes(self, style: ParagraphStyleId) -> Int {
  var changes = 0
  for stretch in @stretches {
    fewest = stretch.costs[Int(style)]
    for at, run in stretch.runs {
      // Snapping can leave two runs alike, and they mustn't count twice.
      is_repeat = at > 0 and stretch.runs[at - 1].style == run.style
      if not is_repeat and cost(@house, style, run.style, run.look) > fewest { changes += 1 }
    }
  }

  changes
}

// A blank line counts as one.
fn characters_in(run: Run) -> Int {
  if run.text.is_empty() { 1 } else { run.text.char_count() }
}

// How many overrides it takes to get the look from these styles.
fn cost(
  house: Sheet,
  paragraph: ParagraphStyleId,
  character: CharacterStyleId?,
  wanted: Look,
) -> Int {
  claim result == fit_rules.needed(house, paragraph, character, wanted)

  house.look(paragraph, character).overrides_for(wanted).count()
}

// How much a style sets. Of two new styles that fit equally well, the plainer one is chosen.
fn breadth(house: Sheet, character: CharacterStyleId?) -> Int {
  if character is some(id) { house.character_styles[id].formatting.count() } else { 0 }
}

// Returns none if the text is best left with no character style.
fn best_character_style(
  house: Sheet,
  paragraph: ParagraphStyleId,
  wanted: Look,
  applied: CharacterStyleId?,
) -> CharacterStyleId? {
  // No choice needs fewer overrides.
  claim fit_rules.needed(house, paragraph, result, wanted)
    == fit_rules.fewest(house, paragraph, wanted)
  claim cost(house, paragraph, result, wanted) <= cost(house, paragraph, none, wanted)
  claim every other: CharacterStyleId {
    if Int(other) < house.character_styles.size {
      cost(house, paragraph, result, wanted) <= cost(house, paragraph, other, wanted)
    }
  }

  // The applied style only gives way to one that's strictly better.
  claim result == applied
    or cost(house, paragraph, result, wanted) < cost(house, paragraph, applied, wanted)

  claim (result is not none) == fit_rules.is_left_styled(house, paragraph, applied, wanted)

  var best: CharacterStyleId? = none, fewest = cost(house, paragraph, none, wanted)
  for id: CharacterStyleId, _ in house.character_styles {
    invariant fewest == cost(house, paragraph, best, wanted)
    invariant fewest == fit_rules.fewest_among(
      house.character_styles[..Int(id)],
      house.paragraph_styles[paragraph].look,
      wanted,
    )

    needed = cost(house, paragraph, id, wanted)
    if needed < fewest or (needed == fewest and breadth(house, id) < breadth(house, best)) {
      best = id
      fewest = needed
    }
  }

  if cost(house, paragraph, applied, wanted) <= fewest { applied } else { best }
}
