// The whole job, from cluttered copy to cleaned copy and a report. It uses no ports.
import ./copy_reader
import ./copy_writer
import ./document { Document }
import ./fit
import ./sheet { Sheet }

pub data Cleaned { text: Text, report: Text }

pub fn clean(house: Sheet, text: Str) -> Cleaned {
  original = copy_reader.parse(house, text)
  restyled = fit.restyle_all(house, original)
  report =
    "Overrides: {override_count(house, original)} before, {override_count(house, restyled)} after."
  Cleaned { text: copy_writer.write(house, restyled), report }
}

// A stretch that's tagged in several ways counts as its most cluttered run.
fn override_count(house: Sheet, counted: Document) -> Int {
  counted.paragraphs.sum(paragraph => paragraph.runs.chunks_by(run => run.look).sum(stretch => {
    counts = stretch.map(run => run.overrides(house, paragraph.style).count())
    counts.max() else panic("a stretch has a run")
  }))
}
