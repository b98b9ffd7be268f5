// What the other tests share.
import ./clean { Source }
import ./near { Tolerance }
import ./places { Places }
import ./sheet { Sheet }
import ./sheet_reader

const house_bytes: [u8] = embed "../examples/house.styles"
pub const usual = Tolerance { size: 0.5, color: 3 }

// Sections for the end of the sample sheet, which give a line two ways to get the same look.
pub const small_styles = """
  [paragraph Legal]
  based on = Body
  size = 7
  [character Fine]
  size = 7

  """

pub const bold_styles = """
  [paragraph Callout]
  based on = Body
  weight = bold
  [paragraph Deck]
  based on = Subhead
  weight = regular
  [character Plain]
  weight = regular

  """

pub fn house_text() -> Text { house_bytes.utf8_lossy() }

// The sample sheet, with any more sections at its end.
pub fn house(more: Str = "") -> Sheet {
  sheet_reader.parse(house_text() + more) catch _ { panic("the sample sheet is valid") }
}

// Names the copies ad1, ad2 and so on.
pub fn ads(texts: [Text]) -> List<Source> {
  List.filled_by(texts.size, at => Source { name: "ad{at + 1}", text: texts[at] })
}

pub fn one_copy() -> Places { Places([("ad", 1000)]) }
