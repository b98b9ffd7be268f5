// Names the places in a report. The lines of all the copies are numbered in one sequence, as if the
// copies followed one another, and only this module knows which copy a line is in.
import printf

type Start { name: Text, lines_before: Int }
pub type Places { starts: List<Start> = [] }

// Takes the name of each copy, and how many lines it has.
pub fn Places.new(copies: [(Text, Size)]) -> Places {
  var starts = List<Start>(), lines_before = 0
  for (name, line_count) in copies {
    // A line break in a name would end the comment that's above a suggested style.
    starts.push(Start { name: printf.replace_control_chars(name), lines_before })
    lines_before += line_count
  }

  Places { starts }
}

// Returns "ad1 lines 2, 5; ad3 line 1", or just "lines 2, 5" if there's only one copy. The lines
// have to be in order.
pub fn Places.describe(self, take lines: List<Int>) -> Text {
  lines.dedup()
  parts = lines.chunks_by(line => @copy_with(line)).map(part => {
    start = @starts[@copy_with(part[0])]
    noun = if part.size == 1 { "line" } else { "lines" }
    numbers = part.map(line => "{line - start.lines_before}").join(", ")
    if @starts.size == 1 { "{noun} {numbers}" } else { "{start.name} {noun} {numbers}" }
  })

  parts.join("; ")
}

fn Places.copy_with(self, line: Int) -> Int {
  @starts.partition_point(start => start.lines_before < line) - 1
}
