import tasks
import ./jobs { Job }
import ./model
import ./samples { ads, house_text, snapping_all, usual }

const flyer: [u8] = embed "../examples/flyer.txt"

// Changes one byte of valid copy, or cuts it off there. A loop that stops making progress runs into
// the limits and fails this test.
test "damaged copy is cleaned or refused" (position: u16, new_byte: u8?) {
  var input = copy flyer
  index = Int(position) % input.size
  if new_byte is some(byte) { input[index] = byte } else { input.truncate(index) }
  tasks.isolated(limits: tasks.Limits { cpu: :total(1s), memory: 1 << 28 }, () => {
    _ = clean(house_text(), ads([input.utf8_lossy()]), snapping_all) catch BadCopy(_) {}
  })
}

fn cleaned(job: Job, requests: List<Request> = []) -> Cleaned {
  clean(job.sheet, ads([job.text]), Settings { ..usual, snap: requests })
}

test "with any sheet, every character and blank line keeps its look" (seed: u64) {
  job = jobs.job(seed)
  known = model.house(job.sheet)
  expect known.appearance(cleaned(job).texts[0]) == known.appearance(job.text)
}

test "with any sheet, the styles are the best, and each tie goes as NOTES.md says" (seed: u64) {
  job = jobs.job(seed)
  known = model.house(job.sheet)
  expect known.cleaned_lines(cleaned(job).texts[0])
    == known.lines(job.text).map(line => known.restyled(line))
}

test "with any sheet, an untagged line that's made to look like a style needs no other tags" (
  seed: u64,
) {
  sheet_text = jobs.job(seed).sheet
  styles = model.house(sheet_text).paragraphs
  words = each("", "é <<")
  for wanted in styles {
    text = model.by_hand(words, wanted.values) + "\n"
    first = styles.first_where(style => style.values == wanted.values) else panic("it's one itself")
    is_bare = words == "" and first == styles[0]
    expect cleaned(Job { sheet: sheet_text, text }).texts[0]
      == if is_bare { "\n" } else { "<para {first.name}>{words}\n" }
  }
}

// A cleaned line shows that its character styles can go with the fewest overrides.
test "with any sheet, a cleaned line keeps its character styles without its <para> tag" (
  seed: u64,
) {
  job = jobs.job(seed, repeats: 4)
  known = model.house(job.sheet)
  for line in known.lines(cleaned(job).texts[0]).filter(line => line.letters.size > 0) {
    pieces = line.letters.map(letter => {
      words = if letter.char is some(char) { "{char}".replace("<", "<<") } else { "" }
      text = model.by_hand(words, letter.values)
      if letter.style == "" { text } else { "<char {letter.style}>{text}</char>" }
    })

    again = cleaned(Job { ..job, text: pieces.join("") + "\n" }).texts[0]
    expect known.lines(again)[0].letters == line.letters
  }
}

test "with any sheet, the report counts the overrides before and after" (seed: u64) {
  job = jobs.job(seed)
  known = model.house(job.sheet)
  result = cleaned(job)
  expect result.report.lines()[0] == known.summary(job.text, result.texts[0])
}

test "with any sheet, every near match is reported, and nothing else is" (seed: u64) {
  job = jobs.job(seed)
  known = model.house(job.sheet)
  expect known.reported(cleaned(job).report) == known.findings(job.text, _ => false)
}

// The last two are what --snap reads from a value in the report.
table Wish  | word: Str | attribute: Str? {
  all       | "all"     | none
  sizes     | "sizes"   | none
  colors    | "colors"  | none
  one_size  | "9.75"    | "size"
  one_color | "#F80000" | "color"
}

fn Wish.covers(self, known: model.House, value: model.Value) -> Bool {
  if @attribute is some(attribute) { return value == known.value(attribute, @word) }
  self == :all or (self == :sizes) == (value is :size(_))
}

test "with any sheet, --snap is like correcting just those values by hand" (
  seed: u64,
  first: Wish,
  second: Wish,
) {
  job = jobs.job(seed)
  known = model.house(job.sheet)
  result = cleaned(job, [first, second].filter_map(wish => Request.read(wish.word)))
  findings =
    known.findings(job.text, value => first.covers(known, value) or second.covers(known, value))
  expect known.reported(result.report) == findings
  expect known.cleaned_lines(result.texts[0])
    == known.lines(job.text).map(line => known.restyled(line.corrected(findings)))
  expect result.report.lines()[0] == known.summary(job.text, result.texts[0])
}

test "with any sheet, the tolerances decide what's reported and snapped" (seed: u64) {
  // Eight steps of a channel are between 3.137254% and 3.137255%.
  tolerance = each(
    Tolerance { size: 0, color: 0 },
    Tolerance { size: 0.25, color: 3.137254 },
    Tolerance { size: 0.500001, color: 3.137255 },
    Tolerance { size: 1000, color: 100 },
  )
  job = jobs.job(seed)
  known = model.House {
    ..model.house(job.sheet),
    size_within: tolerance.size.units,
    color_within: tolerance.color.units,
  }

  result = clean(job.sheet, ads([job.text]), Settings { ..snapping_all, tolerance })
  findings = known.findings(job.text, _ => true)
  expect known.reported(result.report) == findings
  expect known.cleaned_lines(result.texts[0])
    == known.lines(job.text).map(line => known.restyled(line.corrected(findings)))
}

test "with any sheet, a suggestion recurs where it says, and saves an override for each use" (
  seed: u64,
) {
  once = jobs.job(seed, repeats: each(0, 4))
  job = Job { ..once, text: "{once.text}\n{once.text}" }
  result = cleaned(job)
  left = model.house(job.sheet).override_count(result.texts[0])
  for advice in model.advice(result.report) {
    expect advice.uses >= 3
    grown = Job { ..job, sheet: job.sheet + advice.section }
    known = model.house(grown.sheet)
    expect known.override_count(cleaned(grown).texts[0]) <= left - advice.uses

    // The new style would fit the lines that are listed better than their own styles do.
    lines = known.lines(result.texts[0])
    listed = advice.lines.map(number => lines[number - 1])
    expect listed.all(line => known.uses_for(advice, line) > 0)
    expect listed.sum(line => known.uses_for(advice, line)) >= advice.uses
  }
}

test "with any sheet, a look that keeps needing overrides gets a style, and only one" (seed: u64) {
  job = jobs.job(seed, repeats: 8)
  result = cleaned(job)
  advice = model.advice(result.report)
  known = model.house(job.sheet + advice.map(style => style.section).join(""))
  expect Set.of(advice.map(style => (style.is_paragraph, known.values_of(style)))).size
    == advice.size

  // Outside the paragraphs that get a new style, no look is left to be overridden three times under
  // one paragraph style.
  var left = Map<(Text, model.Values), Int>()
  for index, line in known.lines(result.texts[0]) {
    if advice.any(style => style.is_paragraph and style.lines.has(index + 1)) { continue }
    for stretch in line.stretches() {
      if known.fewest(line.style, stretch.values) > 0 {
        left.increment((line.style, stretch.values))
      }
    }
  }

  expect left.all((_, uses) => uses < 3)
}

test "each copy is read on its own, and the first mistake is named" {
  expect clean(
    house_text(),
    ads(["Fine.\n", "Fine.\n<size 7>Small\n", "print</size>\n"]),
    usual,
  ) fails BadCopy { name: "ad2", mistake: copy_reader.CopyError { line: 2, column: 1, .. } }
}

test "a near match in several copies has one line, and uses in all of them count" {
  small = "<size 9.9>a</size>"
  expect clean(house_text(), ads(["\n{small}\n\n\n{small}", "", "{small}\n"]), usual).report == """
    Overrides: 3 before, 3 after.
    Not changed: size 9.9 is near 10 (ad1 lines 2, 5; ad3 line 1).

    Suggested styles, to add to the sheet:

    # For 3 paragraphs (ad1 lines 2, 5; ad3 line 1).
    # Its size is a near match, which you may want to snap instead.
    [paragraph Body 9.9pt]
    based on = Body
    size = 9.9
    """
}

test "with any sheet, each copy is cleaned as if alone, and reported as if they were joined" (
  seed: u64,
  is_snapping: Bool,
) {
  campaign = jobs.campaign(seed)
  settings = if is_snapping { snapping_all } else { usual }
  result = clean(campaign.sheet, ads(campaign.texts), settings)
  expect result.texts
    == campaign.texts.map(text => clean(campaign.sheet, ads([text]), settings).texts[0])

  joined = clean(campaign.sheet, ads([campaign.texts.join("")]), settings)
  expect result.report == model.with_named_places(joined.report, campaign.texts)
}
