// What the other tests share.
import ./clean { Source }
import ./near { Tolerance }
import ./places { Places }
import ./sheet { Sheet }
import ./sheet_reader

const house_bytes: [u8] = embed "../examples/house.styles"
pub const usual = Tolerance { size: 0.5, color: 3 }

pub fn house_text() -> Text { house_bytes.utf8_lossy() }

// The sample sheet, with any more sections at its end.
pub fn house(more: Str = "") -> Sheet {
  sheet_reader.parse(house_text() + more) catch _ { panic("the sample sheet is valid") }
}

// Names the copies ad1, ad2 and so on.
pub fn ads(texts: [Text]) -> List<Source> {
  List.filled_by(texts.size, at => Source { name: "ad{at + 1}", text: texts[at] })
}

pub fn one_copy() -> Places { Places([("ad", 1000)]) }
