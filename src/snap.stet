// Changes near matches to house values, on request. This is the only code that changes a look.
import ./color { Palette }
import ./document { Document, Paragraph, Run }
import ./look { Attribute, Look, Value }
import ./near { Tolerance }
import ./spelling

pub type Request = everything | sizes | colors | only(Value)

pub Request is Shown {
  fn text(self) -> Text {
    match self {
      :everything => "all"
      :sizes => "sizes"
      :colors => "colors"
      :only(value) => spelling.spell(Palette {}, value)
    }
  }
}

pub Request is FromText {
  misfit = "must be all, sizes, colors, or a size or a color from the report"

  fn read(text: Str) -> Request? {
    match text {
      "all" => :everything
      "sizes" => :sizes
      "colors" => :colors
      else => {
        size = spelling.parse(Palette {}, :size, text)
        :only(try (size else spelling.parse(Palette {}, :color, text)))
      }
    }
  }
}

fn Request.covers(self, found: Value) -> Bool {
  claim result
    == ([Request.everything, :only(found)].has(self)
      or [(Request.sizes, Attribute.size), (:colors, :color)].has((self, found.attribute())))

  match self {
    :everything => true
    :sizes => found is :size(_)
    :colors => found is :color(_)
    :only(value) => found == value
  }
}

pub data Policy { house: List<Value>, tolerance: Tolerance, requests: List<Request> }

// The house value to use in place of what was found. If two are equally near, neither is chosen.
pub fn Policy.replacement(self, found: Value) -> Value? {
  claim if result is some(value) { @allows(found, value) }
  claim every value: Value { (result == value) == @calls_for(found, value) }

  if not @requests.any(request => request.covers(found)) { return none }
  nearest = near.nearest(found, @house, @tolerance)
  first = try nearest.first()
  if nearest.all(value => value == first) { first } else { none }
}

// The change was asked for, and goes from a value that isn't a house one to the nearest that is.
pub spec fn Policy.allows(self, before: Value, after: Value) -> Bool {
  @requests.any(request => request.covers(before))
    and not @house.has(before)
    and @house.has(after)
    and near.is_nearest(after, before, @house, @tolerance)
}

// The change is allowed, and no other house value is just as near.
pub spec fn Policy.calls_for(self, before: Value, after: Value) -> Bool {
  @allows(before, after) and every other in @house {
    if @allows(before, other) { other == after }
  }
}

// The change that's called for is made. If there's none, the value stays.
spec fn Policy.is_obeyed(self, before: Value, after: Value) -> Bool {
  if any value in @house { @calls_for(before, value) } {
    @calls_for(before, after)
  } else {
    after == before
  }
}

pub spec fn Policy.is_snapped_look(self, before: Look, after: Look) -> Bool {
  after.font == before.font
    and after.weight == before.weight
    and @is_obeyed(:size(before.size), :size(after.size))
    and @is_obeyed(:color(before.color), :color(after.color))
}

// Each look is snapped, and the text and its styles are left alone.
pub spec fn Policy.is_snapped(self, before: Paragraph, after: Paragraph) -> Bool {
  after.style == before.style
    and after.is_style_chosen == before.is_style_chosen
    and after.ending == before.ending
    and document.each_letter(
      before.runs,
      after.runs,
      (was, now) => now.style == was.style and @is_snapped_look(was.look, now.look),
    )
}

fn Policy.snap_look(self, found: Look) -> Look {
  claim @is_snapped_look(found, result)

  size = if @replacement(:size(found.size)) is some(:size(house_size)) {
    house_size
  } else {
    found.size
  }

  color = if @replacement(:color(found.color)) is some(:color(house_color)) {
    house_color
  } else {
    found.color
  }

  Look { ..found, size, color }
}

fn Policy.snap_paragraph(self, paragraph: Paragraph) -> Paragraph {
  claim if @requests.is_empty() { result == paragraph }
  claim @is_snapped(paragraph, result)
  claim result.runs.size == paragraph.runs.size
  claim every at, run in paragraph.runs {
    result.runs[at].text == run.text and @is_snapped_look(run.look, result.runs[at].look)
  }

  runs = paragraph.runs.map(run => Run { ..run, look: @snap_look(run.look) })
  proof document.run_by_run(
    paragraph.runs,
    runs,
    (was, now) => now.style == was.style and @is_snapped_look(was.look, now.look),
  )
  Paragraph { ..paragraph, runs }
}

pub fn Policy.snap(self, original: Document) -> Document {
  // Nothing changes unless it was asked for.
  claim if @requests.is_empty() { result == original }

  // Every change that's asked for is made, and no other.
  claim result.has_byte_order_mark == original.has_byte_order_mark
  claim result.paragraphs.size == original.paragraphs.size
  claim every at, paragraph in original.paragraphs { @is_snapped(paragraph, result.paragraphs[at]) }

  paragraphs = original.paragraphs.map(paragraph => @snap_paragraph(paragraph))
  Document { has_byte_order_mark: original.has_byte_order_mark, paragraphs }
}
