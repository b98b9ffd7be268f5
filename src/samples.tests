// What the other tests share.
import ./near { Tolerance }
import ./sheet { Sheet }
import ./sheet_reader

const house_bytes: [u8] = embed "../examples/house.styles"
pub const usual = Tolerance { size: 0.5, color: 3 }

pub fn house_text() -> Text { house_bytes.utf8_lossy() }

// The sample sheet, with any more sections at its end.
pub fn house(more: Str = "") -> Sheet {
  sheet_reader.parse(house_text() + more) catch _ { panic("the sample sheet is valid") }
}
