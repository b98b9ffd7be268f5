// Writes a document as tagged copy, with only the manual tags that its styles leave necessary.
import ./copy_reader
import ./document { Document, Paragraph, Run }
import ./sheet { ParagraphStyleId, Sheet }
import ./spelling

type Tag { name: Text, argument: Text }

pub fn write(house: Sheet, wanted: Document) -> Text {
  claim reads_back(house, result, wanted)

  var out: Text = if wanted.has_byte_order_mark { document.byte_order_mark } else { "" }
  for paragraph in wanted.paragraphs { write_paragraph(edit out, house, paragraph) }

  // Only a bug can fail this, and no output is better than copy that looks different.
  if not reads_back(house, out, wanted) { panic("the cleaned copy doesn't look like the original") }
  out
}

// Whether the text has just the document's characters and blank lines, with their looks and styles.
fn reads_back(house: Sheet, text: Str, wanted: Document) -> Bool {
  found = copy_reader.parse(house, text) catch _ { return false }
  found.matches(wanted)
}

fn write_paragraph(edit out: Text, house: Sheet, paragraph: Paragraph) {
  needed = paragraph.runs.map(run => tags_for(house, paragraph.style, run))

  // A blank line that needs no tags stays bare, unless its LF would then join the CR before it.
  is_bare = paragraph.runs.all(run => run.text.is_empty())
    and needed.all(tags => tags.is_empty())
    and paragraph.style == house.default_style()
    and not (out.ends_with("\r") and paragraph.ending == :lf)
  if not is_bare {
    out.add("<para {house.paragraph_styles[paragraph.style].name}>")
  }

  var open = List<Tag>()
  for at, run in paragraph.runs {
    close_others(edit out, edit open, needed[at])

    // Opening the longest-lasting tag first makes tags nest wherever they can.
    opening = needed[at].filter(tag => not open.has(tag))
    for tag in opening.sorted_by(tag => -reach(tag, needed[at..])) {
      out.add("<{tag.name} {tag.argument}>")
      open.push(tag)
    }

    out.add(run.text.replace("<", "<<"))
  }

  close_others(edit out, edit open, [])
  out.add(paragraph.ending.text)
}

fn tags_for(house: Sheet, paragraph: ParagraphStyleId, run: Run) -> List<Tag> {
  var tags = List<Tag>()
  if run.style is some(id) {
    tags.push(Tag { name: "char", argument: house.character_styles[id].name })
  }

  for value in run.overrides(house, paragraph).values() {
    tags.push(Tag { name: value.attribute().name, argument: spelling.spell(house.palette, value) })
  }

  tags
}

// How many runs in a row need the tag.
fn reach(tag: Tag, needed: [List<Tag>]) -> Int {
  needed.find_where(tags => not tags.has(tag)) else needed.size
}

fn close_others(edit out: Text, edit open: List<Tag>, kept: [Tag]) {
  for tag in reverse open {
    if not kept.has(tag) { out.add("</{tag.name}>") }
  }

  open.retain(tag => kept.has(tag))
}
