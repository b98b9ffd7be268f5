// Copy as it really looks. It has no manual formatting: that's whatever lies between a run's look
// and its styles, so changing the styles can't change the appearance.
import ./look { Formatting, Look }
import ./sheet { CharacterStyleId, ParagraphStyleId, Sheet }

pub const byte_order_mark = "\u{FEFF}"

pub table Ending | text: Str {
  crlf           | "\r\n"
  lf             | "\n"
  cr             | "\r"
  end_of_copy    | ""
}

// Neighboring characters with the same look and the same character style.
pub data Run { text: Text, look: Look, style: CharacterStyleId? }

// One line of the copy.
pub data Paragraph { style: ParagraphStyleId, runs: List<Run>, ending: Ending }

// The last paragraph, which may be empty, is the only one that ends with :end_of_copy.
pub data Document { has_byte_order_mark: Bool, paragraphs: List<Paragraph> }

// Each byte of text, with its look.
pub spec fn appearance(runs: [Run]) -> [(u8, Look)] {
  last = runs.last() else return []
  appearance(runs[..runs.size - 1]) + painted(last.text, last.look)
}

spec fn painted(text: [u8], paint: Look) -> [(u8, Look)] { text.map(byte => (byte, paint)) }

// Adds a run, or extends the last one if nothing sets them apart.
pub fn add_run(edit runs: List<Run>, take run: Run) {
  claim appearance(runs) == appearance(old runs) + painted(old run.text, old run.look)

  if edit runs.last() is some(last) and last.look == run.look and last.style == run.style {
    last.text.add(run.text)
  } else {
    runs.push(run)
  }
}

// Joins the runs that a change has left alike.
pub fn Paragraph.joined(self) -> Paragraph {
  claim appearance(result.runs) == appearance(@runs) and result.ending == @ending

  var runs = List<Run>()
  for run in @runs { add_run(edit runs, run) }

  Paragraph { style: @style, runs, ending: @ending }
}

// The first run of each stretch, which is all the neighboring characters that look the same.
// Overrides are counted by stretch, so that the count doesn't depend on how the copy was tagged.
pub fn Paragraph.stretches(self) -> List<Run> {
  @runs.chunks_by(run => run.look).map(runs => runs[0])
}

// The manual formatting that a run needs on top of its styles.
pub fn Run.overrides(self, house: Sheet, paragraph: ParagraphStyleId) -> Formatting {
  claim house.look(paragraph, @style).formatted(result) == @look

  house.look(paragraph, @style).overrides_for(@look)
}
