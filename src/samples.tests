// What the other tests share.
import ./clean { Settings, Source }
import ./near { Tolerance }
import ./places { Places }
import ./sheet { Sheet }
import ./sheet_reader

const house_bytes: [u8] = embed "../examples/house.styles"

// What a run with no options uses.
pub const usual = Settings { tolerance: Tolerance { size: 0.5, color: 3 }, snap: [], suggest_at: 3 }
pub const snapping_all = Settings { ..usual, snap: [:everything] }

// Sections for the end of the sample sheet.
pub const legal = "[paragraph Legal]\nbased on = Body\nsize = 7\n"
pub const callout = "[paragraph Callout]\nbased on = Body\nweight = bold\n"
const deck = "[paragraph Deck]\nbased on = Subhead\nweight = regular\n"
pub const fine = "[character Fine]\nsize = 7\n"
pub const footnote = "[character Footnote]\nsize = 7\nweight = regular\n"
const plain = "[character Plain]\nweight = regular\n"

// Each of these gives a line two ways to get the same look.
pub const small_styles = legal + fine
pub const bold_styles = callout + deck + plain

pub fn house_text() -> Text { house_bytes.utf8_lossy() }

// The sample sheet, with any more sections at its end.
pub fn house(more: Str = "") -> Sheet {
  sheet_reader.parse(house_text() + more) catch _ { panic("the sample sheet is valid") }
}

// Names the copies ad1, ad2 and so on.
pub fn ads(texts: [Text]) -> List<Source> {
  List.filled_by(texts.size, at => Source { name: "ad{at + 1}", text: texts[at] })
}

pub fn one_copy() -> Places { Places([("ad", 1000)]) }
