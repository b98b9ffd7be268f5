// What it means for styles to fit best. Only claims use this, and it calls none of the code that
// picks the styles.
import ./document { Letter, Paragraph, Run }
import ./look { Look }
import ./sheet { CharacterStyle, CharacterStyleId, ParagraphStyleId, Sheet }

// There are only four attributes, so a style that isn't in the sheet fits worse than any that is.
const no_fit = 5

// One override for each attribute that the styles get wrong.
pub spec fn needed(
  house: Sheet,
  paragraph: ParagraphStyleId,
  character: CharacterStyleId?,
  wanted: Look,
) -> Int {
  below = house.paragraph_styles.get(Int(paragraph)) else return no_fit
  id = character else return below.look.differences(wanted)
  above = house.character_styles.get(Int(id)) else return no_fit
  below.look.formatted(above.formatting).differences(wanted)
}

// How many overrides a look needs with its best character style, or with none.
pub spec fn fewest(house: Sheet, paragraph: ParagraphStyleId, wanted: Look) -> Int {
  claim every character: CharacterStyleId? { result <= needed(house, paragraph, character, wanted) }

  below = house.paragraph_styles.get(Int(paragraph)) else return no_fit
  fewest_among(house.character_styles, below.look, wanted)
}

pub spec fn fewest_among(styles: [CharacterStyle], below: Look, wanted: Look) -> Int {
  claim 0 <= result <= below.differences(wanted)
  claim every style in styles {
    result <= below.formatted(style.formatting).differences(wanted)
  }

  last = styles.last() else return below.differences(wanted)
  min(
    fewest_among(styles[..styles.size - 1], below, wanted),
    below.formatted(last.formatting).differences(wanted),
  )
}

// Paragraph styles that get the same attributes of a look wrong need just as many overrides for it.
pub proof fn only_mismatch_matters(styles: [CharacterStyle], below: Look, wanted: Look) {
  claim every other: Look {
    if other.mismatch(wanted) == below.mismatch(wanted) {
      fewest_among(styles, other, wanted) == fewest_among(styles, below, wanted)
    }
  }

  if styles.size > 0 {
    only_mismatch_matters(styles[..styles.size - 1], below, wanted)
  }
}

// How many overrides the stretches need in this paragraph style, if each has its best character
// style.
pub spec fn total(house: Sheet, paragraph: ParagraphStyleId, stretches: [Look]) -> Int {
  stretches.sum(wanted => fewest(house, paragraph, wanted))
}

// A line with no <para> tag has no applied style.
pub spec fn applied_style(paragraph: Paragraph) -> ParagraphStyleId? {
  if paragraph.is_style_chosen { paragraph.style } else { none }
}

// No paragraph style would need fewer overrides, and the applied one only gives way to one that's
// strictly better.
pub spec fn has_best_style(house: Sheet, applied: ParagraphStyleId?, paragraph: Paragraph) -> Bool {
  stretches = document.stretch_looks(paragraph.runs)
  chosen = total(house, paragraph.style, stretches)
  (if applied is some(id) {
    paragraph.style == id or chosen < total(house, id, stretches)
  })
    and every other: ParagraphStyleId {
      if Int(other) < house.paragraph_styles.size { chosen <= total(house, other, stretches) }
    }
}

// Text is left in a character style if it needs one to fit best, or if its applied one fits best.
pub spec fn is_left_styled(
  house: Sheet,
  paragraph: ParagraphStyleId,
  applied: CharacterStyleId?,
  wanted: Look,
) -> Bool {
  least = fewest(house, paragraph, wanted)
  least < needed(house, paragraph, none, wanted)
    or (applied is not none and needed(house, paragraph, applied, wanted) == least)
}

// How many characters this paragraph style leaves in character styles. A blank line is one.
pub spec fn left_styled(house: Sheet, paragraph: ParagraphStyleId, runs: [Run]) -> Int {
  runs.sum(run => if is_left_styled(house, paragraph, run.style, run.look) {
    max(1, run.text.char_count())
  } else {
    0
  })
}

// How many characters would lose their applied character style, since it wouldn't fit best.
pub spec fn lost(house: Sheet, paragraph: ParagraphStyleId, runs: [Run]) -> Int {
  runs.sum(run => if is_lost(house, paragraph, run.style, run.look) {
    max(1, run.text.char_count())
  } else {
    0
  })
}

spec fn is_lost(
  house: Sheet,
  paragraph: ParagraphStyleId,
  applied: CharacterStyleId?,
  wanted: Look,
) -> Bool {
  applied is not none
    and needed(house, paragraph, applied, wanted) > fewest(house, paragraph, wanted)
}

// For a line with no <para> tag, fewer overrides come first, then fewer characters that lose their
// style, and then fewer styled characters.
pub spec fn serves_better(
  house: Sheet,
  style: ParagraphStyleId,
  other: ParagraphStyleId,
  runs: [Run],
) -> Bool {
  stretches = document.stretch_looks(runs)
  if total(house, style, stretches) != total(house, other, stretches) {
    total(house, style, stretches) < total(house, other, stretches)
  } else if lost(house, style, runs) != lost(house, other, runs) {
    lost(house, style, runs) < lost(house, other, runs)
  } else {
    left_styled(house, style, runs) < left_styled(house, other, runs)
  }
}

// If the line has no <para> tag, no style would serve it better than this one. It only leaves the
// sheet's first for one that does.
pub spec fn suits_if_untagged(house: Sheet, before: Paragraph, style: ParagraphStyleId) -> Bool {
  if before.is_style_chosen { return true }
  (style == before.style or serves_better(house, style, before.style, before.runs))
    and every other: ParagraphStyleId {
      if Int(other) < house.paragraph_styles.size {
        not serves_better(house, other, style, before.runs)
      }
    }
}

// These are just the paragraph styles that need the fewest overrides.
pub spec fn need_fewest_overrides(house: Sheet, runs: [Run], styles: [ParagraphStyleId]) -> Bool {
  stretches = document.stretch_looks(runs)
  first = styles.first() else return false
  (every style in styles {
    Int(style) < house.paragraph_styles.size
      and total(house, style, stretches) == total(house, first, stretches)
  })
    and every other: ParagraphStyleId {
      if Int(other) < house.paragraph_styles.size and not styles.has(other) {
        total(house, first, stretches) < total(house, other, stretches)
      }
    }
}

pub spec fn lost_and_styled(house: Sheet, style: ParagraphStyleId, runs: [Run]) -> (Int, Int) {
  claim result.0 >= 0 and result.1 >= 0

  (lost(house, style, runs), left_styled(house, style, runs))
}

// These are just the candidates where the fewest characters lose a style, and then are left in one.
pub spec fn lose_and_style_fewest(
  house: Sheet,
  runs: [Run],
  candidates: [ParagraphStyleId],
  styles: [ParagraphStyleId],
) -> Bool {
  first = styles.first() else return false
  least = lost_and_styled(house, first, runs)
  (every style in styles {
    candidates.has(style) and lost_and_styled(house, style, runs) == least
  })
    and every other in candidates {
      styles.has(other) or least < lost_and_styled(house, other, runs)
    }
}

// Any style that's left after those two steps will do, but the line's own has to win if it's left.
pub proof fn narrowing_suits(
  house: Sheet,
  before: Paragraph,
  cheapest: [ParagraphStyleId],
  level: [ParagraphStyleId],
) {
  require need_fewest_overrides(house, before.runs, cheapest)
  require lose_and_style_fewest(house, before.runs, cheapest, level)
  require Int(before.style) < house.paragraph_styles.size

  claim every style in level {
    if style == before.style or not level.has(before.style) {
      suits_if_untagged(house, before, style)
    }
  }
}

// A letter's character style fits best under the paragraph style that was chosen, and the applied
// one only gives way to one that's strictly better.
pub spec fn is_well_styled(
  house: Sheet,
  paragraph: ParagraphStyleId,
  applied: CharacterStyleId?,
  letter: Letter,
) -> Bool {
  chosen = needed(house, paragraph, letter.style, letter.look)
  chosen == fewest(house, paragraph, letter.look)
    and (letter.style == applied or chosen < needed(house, paragraph, applied, letter.look))
    and (letter.style is not none) == is_left_styled(house, paragraph, applied, letter.look)
}

// Every character stays where it was, looks as it did, and is in the best styles.
pub spec fn is_restyled(house: Sheet, before: Paragraph, after: Paragraph) -> Bool {
  after.ending == before.ending
    and has_best_style(house, applied_style(before), after)
    and suits_if_untagged(house, before, after.style)
    and document.each_letter(
      before.runs,
      after.runs,
      (was, now) => now.look == was.look and is_well_styled(house, after.style, was.style, now),
    )
}

// The styles have been chosen, and no other would need fewer overrides, for the paragraph or for
// any of its runs.
pub spec fn fits_best(house: Sheet, paragraph: Paragraph) -> Bool {
  paragraph.is_style_chosen
    and has_best_style(house, paragraph.style, paragraph)
    and every run in paragraph.runs {
      needed(house, paragraph.style, run.style, run.look)
        == fewest(house, paragraph.style, run.look)
    }
}

// There's nothing left to restyle or to join.
pub spec fn is_settled(house: Sheet, paragraph: Paragraph) -> Bool {
  fits_best(house, paragraph) and document.is_joined(paragraph.runs)
}

// Nobody could do better by hand, with any paragraph style and any character style for each
// stretch.
pub proof fn no_choice_is_better(
  house: Sheet,
  applied: ParagraphStyleId?,
  paragraph: Paragraph,
  other: ParagraphStyleId,
  choices: [(Look, CharacterStyleId?)],
) {
  require has_best_style(house, applied, paragraph), Int(other) < house.paragraph_styles.size
  require choices.map(choice => choice.0) == document.stretch_looks(paragraph.runs)

  claim total(house, paragraph.style, document.stretch_looks(paragraph.runs))
    <= choices.sum(((wanted, character)) => needed(house, other, character, wanted))

  prove every n in 0..=choices.size {
    total(house, other, choices[..n].map(choice => choice.0))
      <= choices[..n].sum(((wanted, character)) => needed(house, other, character, wanted))
  }
}

// Adopting never leaves more overrides. The best styles of a sheet that has grown do at least as
// well as any choice from the house's own.
pub proof fn more_styles_are_no_worse(
  house: Sheet,
  grown: Sheet,
  applied: ParagraphStyleId?,
  paragraph: Paragraph,
  other: ParagraphStyleId,
) {
  require grown.extends(house), has_best_style(grown, applied, paragraph)
  require Int(other) < house.paragraph_styles.size

  claim total(grown, paragraph.style, document.stretch_looks(paragraph.runs))
    <= total(house, other, document.stretch_looks(paragraph.runs))

  stretches = document.stretch_looks(paragraph.runs)
  prove every wanted in stretches {
    fewest(grown, other, wanted) <= fewest(house, other, wanted)
  } by {
    prefix_is_no_better(
      grown.character_styles,
      house.character_styles.size,
      house.paragraph_styles[other].look,
      wanted,
    )
  }

  totals_compare(house, grown, other, stretches)
}

proof fn totals_compare(house: Sheet, grown: Sheet, style: ParagraphStyleId, stretches: [Look]) {
  require every wanted in stretches { fewest(grown, style, wanted) <= fewest(house, style, wanted) }

  claim total(grown, style, stretches) <= total(house, style, stretches)
}

proof fn prefix_is_no_better(styles: [CharacterStyle], size: Size, below: Look, wanted: Look) {
  require size <= styles.size

  claim fewest_among(styles, below, wanted) <= fewest_among(styles[..size], below, wanted)

  if size < styles.size {
    prefix_is_no_better(styles[..styles.size - 1], size, below, wanted)
  }
}

// A line with no <para> tag that's formatted wholly by hand, and looks throughout just like one of
// the paragraph styles, comes out in such a style with no character style and no override.
pub proof fn an_imitation_needs_no_tags(
  house: Sheet,
  before: Paragraph,
  after: Paragraph,
  alike: ParagraphStyleId,
) {
  require is_restyled(house, before, after), not before.is_style_chosen
  require Int(alike) < house.paragraph_styles.size
  require every run in before.runs {
    run.style is none and run.look == house.paragraph_styles[alike].look
  }

  claim every letter in document.letters(after.runs) {
    letter.style is none and house.paragraph_styles.get(Int(after.style))?.look == letter.look
  }

  wanted = house.paragraph_styles[alike].look
  stretches = document.stretch_looks(before.runs)
  prove every other in stretches { other == wanted }
  prove fewest(house, alike, wanted) == 0 and not is_left_styled(house, alike, none, wanted)

  // The style that the line imitates costs nothing, by any of the three counts.
  prove total(house, alike, stretches) == 0
    and lost(house, alike, before.runs) == 0
    and left_styled(house, alike, before.runs) == 0

  // That style can't be bettered, so the one that was chosen has to do just as well.
  prove not serves_better(house, alike, after.style, before.runs)
  prove every run in before.runs { not is_left_styled(house, after.style, none, run.look) }
  prove every run in before.runs { fewest(house, after.style, run.look) == 0 }
  document.letters_are_from_runs(before.runs)
  prove every letter in document.letters(before.runs) {
    letter.style is none and letter.look == wanted and needed(house, after.style, none, wanted) == 0
  }
}

// A line with no <para> tag keeps every character style that was applied, if some choice of styles
// with the fewest overrides would.
pub proof fn no_style_is_lost_needlessly(
  house: Sheet,
  before: Paragraph,
  after: Paragraph,
  other: ParagraphStyleId,
) {
  require is_restyled(house, before, after), not before.is_style_chosen
  require Int(other) < house.paragraph_styles.size
  require total(house, other, document.stretch_looks(before.runs))
    <= total(house, after.style, document.stretch_looks(before.runs))
  require every run in before.runs {
    run.style is none or needed(house, other, run.style, run.look) == fewest(house, other, run.look)
  }

  claim document.each_letter(
    before.runs,
    after.runs,
    (was, now) => was.style is none or now.style == was.style,
  )

  // The other style loses nothing, so it would have won if the chosen one lost anything.
  prove lost(house, other, before.runs) == 0
  prove not serves_better(house, other, after.style, before.runs)
  prove every run in before.runs { not is_lost(house, after.style, run.style, run.look) }

  document.letters_are_from_runs(before.runs)
}
