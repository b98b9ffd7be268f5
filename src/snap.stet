// Changes near matches to house values, on request. This is the only code that changes a look.
import ./document { Document, Paragraph, Run }
import ./look { Look, Value }
import ./near { Tolerance }
import ./palette { Palette }

pub type Request = everything | sizes | colors | only(Value)

pub Request is Shown {
  fn text(self) -> Text {
    match self {
      :everything => "all"
      :sizes => "sizes"
      :colors => "colors"
      :only(value) => Palette {}.spell(value)
    }
  }
}

pub Request is FromText {
  misfit = "must be all, sizes, colors, or a size or a color from the report"

  fn read(text: Str) -> Request? {
    match text {
      "all" => :everything
      "sizes" => :sizes
      "colors" => :colors
      else => :only(try (Palette {}.parse(:size, text) else Palette {}.parse(:color, text)))
    }
  }
}

fn Request.covers(self, found: Value) -> Bool {
  match self {
    :everything => true
    :sizes => found is :size(_)
    :colors => found is :color(_)
    :only(value) => found == value
  }
}

pub data Policy { house: List<Value>, tolerance: Tolerance, requests: List<Request> }

// The house value to use in place of what was found. If two are equally near, neither is chosen.
pub fn Policy.replacement(self, found: Value) -> Value? {
  claim if result is some(value) { @allows(found, value) }

  if not @requests.any(request => request.covers(found)) { return none }
  [only] = near.nearest(found, @house, @tolerance) else return none
  only
}

// The change was asked for, and goes from a value that isn't a house one to the nearest that is.
pub spec fn Policy.allows(self, before: Value, after: Value) -> Bool {
  @requests.any(request => request.covers(before))
    and not @house.has(before)
    and @house.has(after)
    and near.is_nearest(after, before, @house, @tolerance)
}

pub spec fn Policy.allows_look(self, before: Look, after: Look) -> Bool {
  after.font == before.font
    and after.weight == before.weight
    and (after.size == before.size or @allows(:size(before.size), :size(after.size)))
    and (after.color == before.color or @allows(:color(before.color), :color(after.color)))
}

fn Policy.snap_look(self, found: Look) -> Look {
  claim @allows_look(found, result)

  size = if @replacement(:size(found.size)) is some(:size(house_size)) {
    house_size
  } else {
    found.size
  }

  color = if @replacement(:color(found.color)) is some(:color(house_color)) {
    house_color
  } else {
    found.color
  }

  Look { ..found, size, color }
}

fn Policy.snap_paragraph(self, paragraph: Paragraph) -> Paragraph {
  claim if @requests.is_empty() { result == paragraph }
  claim result.runs.size == paragraph.runs.size
  claim every at, run in paragraph.runs {
    result.runs[at].text == run.text and @allows_look(run.look, result.runs[at].look)
  }

  runs = paragraph.runs.map(run => Run { ..run, look: @snap_look(run.look) })
  Paragraph { style: paragraph.style, runs, ending: paragraph.ending }
}

pub fn Policy.snap(self, original: Document) -> Document {
  // Nothing changes unless it was asked for.
  claim if @requests.is_empty() { result == original }

  paragraphs = original.paragraphs.map(paragraph => @snap_paragraph(paragraph))
  Document { has_byte_order_mark: original.has_byte_order_mark, paragraphs }
}
