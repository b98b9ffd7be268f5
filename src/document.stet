// Copy as it really looks. It has no manual formatting: that's whatever lies between a run's look
// and its styles, so changing the styles can't change the appearance.
import ./look { Formatting, Look }
import ./sheet { CharacterStyleId, ParagraphStyleId, Sheet }

pub const byte_order_mark = "\u{FEFF}"

pub table Ending | text: Str {
  crlf           | "\r\n"
  lf             | "\n"
  cr             | "\r"
  end_of_copy    | ""
}

// The standard library doesn't end a line at a CR, but copy and sheets do.
pub fn with_lf_endings(text: Str) -> Text { text.replace("\r\n", "\n").replace("\r", "\n") }

// Neighboring characters with the same look and the same character style. A blank line has one
// run, and that's the only kind with no text.
pub data Run { text: Text, look: Look, style: CharacterStyleId? }

// One line of the copy. Its style is chosen by a <para> tag or by restyling. Until then, it just
// has the sheet's first.
pub data Paragraph {
  style: ParagraphStyleId,
  is_style_chosen: Bool,
  runs: List<Run>,
  ending: Ending,
}

// The last paragraph, which may be empty, is the only one that ends with :end_of_copy.
pub data Document { has_byte_order_mark: Bool, paragraphs: List<Paragraph> }

// Whether the two have the same characters and blank lines, with the same looks and styles. It
// doesn't matter which of those styles were chosen.
pub fn Document.matches(self, other: Document) -> Bool {
  @has_byte_order_mark == other.has_byte_order_mark
    and @paragraphs.size == other.paragraphs.size
    and every at, mine in @paragraphs {
      theirs = other.paragraphs[at]
      mine.style == theirs.style and mine.runs == theirs.runs and mine.ending == theirs.ending
    }
}

// The lines of several copies, as if they followed one another.
pub fn all_paragraphs(documents: [Document]) -> List<Paragraph> {
  // No line is left out, and none is added.
  claim result.size == documents.sum(one => one.paragraphs.size)
  claim every one in documents {
    every paragraph in one.paragraphs { result.has(paragraph) }
  }

  documents.flat_map(one => one.paragraphs)
}

// One byte of text, with its look and its character style. A blank line is one letter with no byte.
pub spec data Letter { byte: u8?, look: Look, style: CharacterStyleId? }

// Claims are about letters, so that it doesn't matter how the text is split into runs.
pub spec fn letters(runs: [Run]) -> [Letter] {
  last = runs.last() else return []
  letters(runs[..runs.size - 1]) + painted(last)
}

spec fn painted(run: Run) -> [Letter] {
  if run.text.is_empty() {
    return [Letter { byte: none, look: run.look, style: run.style }]
  }

  run.text.bytes.map(byte => Letter { byte, look: run.look, style: run.style })
}

pub proof fn letters_are_from_runs(runs: [Run]) {
  claim every letter in letters(runs) {
    any run in runs { run.look == letter.look and run.style == letter.style }
  }

  if runs.size > 0 { letters_are_from_runs(runs[..runs.size - 1]) }
}

// The look of each stretch, which is all the neighboring characters that look the same.
pub spec fn stretch_looks(runs: [Run]) -> [Look] { runs.map(run => run.look).deduped() }

proof fn one_more(runs: [Run], run: Run) {
  claim stretch_looks(runs + [run])
    == if stretch_looks(runs).last() == run.look {
      stretch_looks(runs)
    } else {
      stretch_looks(runs) + [run.look]
    }
}

// A stretch that follows one with another look adds just its own.
proof fn one_more_stretch(runs: [Run], stretch: [Run]) {
  require has_one_look(stretch), runs.last()?.look != stretch[0].look

  claim stretch_looks(runs + stretch) == stretch_looks(runs) + [stretch[0].look]

  shorter = stretch[..stretch.size - 1]
  if shorter.size > 0 { one_more_stretch(runs, shorter) }
}

proof fn stretch_by_stretch(stretches: [[Run]]) {
  require every stretch in stretches { has_one_look(stretch) }
  require every at in 1..stretches.size { stretches[at - 1][0].look != stretches[at][0].look }

  claim stretch_looks(stretches.flat_map(runs => runs)) == stretches.map(runs => runs[0].look)

  if stretches.size > 0 {
    earlier = stretches[..stretches.size - 1]
    stretch_by_stretch(earlier)
    one_more_stretch(earlier.flat_map(runs => runs), stretches[earlier.size])
  }
}

pub spec fn has_one_look(runs: [Run]) -> Bool {
  runs.size > 0 and every run in runs { run.look == runs[0].look }
}

// The text is the same, and each letter before and after keeps the rule.
pub spec fn each_letter(before: [Run], after: [Run], rule: fn(Letter, Letter) -> Bool) -> Bool {
  letters(after).size == letters(before).size and every at, letter in letters(after) {
    letter.byte == letters(before)[at].byte and rule(letters(before)[at], letter)
  }
}

// What's done to each run is done to each of its letters.
pub proof fn run_by_run(before: [Run], after: [Run], rule: fn(Letter, Letter) -> Bool) {
  require after.size == before.size
  require every at, run in after {
    run.text == before[at].text and every byte: u8? {
      rule(
        Letter { byte, look: before[at].look, style: before[at].style },
        Letter { byte, look: run.look, style: run.style },
      )
    }
  }

  claim each_letter(before, after, rule)

  if before.size > 0 {
    run_by_run(before[..before.size - 1], after[..after.size - 1], rule)
  }
}

// Adds a run, or extends the last one if nothing sets them apart.
pub fn add_run(edit runs: List<Run>, take run: Run) {
  // A blank line's run has no neighbors.
  require runs.is_empty() or not (run.text.is_empty() or runs[runs.size - 1].text.is_empty())

  claim letters(runs) == letters(old runs) + painted(old run)
  claim stretch_looks(runs) == stretch_looks(old runs + [old run])

  if edit runs.last() is some(last) and last.look == run.look and last.style == run.style {
    last.text.add(run.text)
  } else {
    runs.push(run)
  }
}

pub spec fn is_joined(runs: [Run]) -> Bool {
  every at in 1..runs.size {
    runs[at - 1].look != runs[at].look or runs[at - 1].style != runs[at].style
  }
}

// Joins the runs that a change has left alike.
pub fn Paragraph.joined(self) -> Paragraph {
  claim letters(result.runs) == letters(@runs)
    and stretch_looks(result.runs) == stretch_looks(@runs)
  claim result.style == @style and result.ending == @ending
  claim result.is_style_chosen == @is_style_chosen
  claim every run in result.runs {
    @runs.any(was => was.look == run.look and was.style == run.style)
  }

  claim is_joined(result.runs) and (if is_joined(@runs) { result.runs == @runs })

  var runs = List<Run>()
  for at, run in @runs {
    invariant every kept in runs {
      @runs.any(was => was.look == kept.look and was.style == kept.style)
    }

    invariant is_joined(runs) and (if is_joined(@runs) { runs == @runs[..at] })

    proof one_more(runs, run)
    proof one_more(@runs[..at], run)
    add_run(edit runs, run)
  }

  Paragraph { ..self, runs }
}

// The runs of each stretch. Overrides are counted by stretch, so that the count doesn't depend on
// how the copy was tagged.
pub fn Paragraph.stretches(self) -> List<[Run]> {
  claim result.flat_map(runs => runs) == @runs
  claim every runs in result { has_one_look(runs) }
  claim result.map(runs => runs[0].look) == stretch_looks(@runs)

  stretches = @runs.chunks_by(run => run.look)
  proof stretch_by_stretch(stretches)
  stretches
}

// The manual formatting that a run needs on top of its styles.
pub fn Run.overrides(self, house: Sheet, paragraph: ParagraphStyleId) -> Formatting {
  claim house.look(paragraph, @style).formatted(result) == @look

  house.look(paragraph, @style).overrides_for(@look)
}
