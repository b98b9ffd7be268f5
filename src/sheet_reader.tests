import random
import ./jobs
import ./look { Look }
import ./samples { house, house_text }

test "styles inherit, and a character style goes over a paragraph style" {
  styles = house()
  headline = styles.find_paragraph_style("Headline") else panic("it's in the sample")
  red = color.Color.rgb(200, 16, 46)
  expect styles.look(headline, none) == Look { font: "Futura", size: 24, weight: 700, color: red }
  expect styles.look(styles.default_style(), styles.find_character_style("Price"))
    == Look { font: "Garamond", size: 10, weight: 700, color: red }
}

test "a sheet that was saved on Windows reads the same" {
  expect parse("\u{FEFF}" + house_text().replace("\n", "\r\n")) == house()
}

test "a comment ends at a CR" {
  legal = house("[paragraph Legal]\nbased on = Body\n# Small print\rsize = 7\n").paragraph_styles[3]
  expect legal.look.size == 7
}

const endings: List<Text> = ["\n", "\r\n", "\r"]
const asides: List<Text> = ["", " \t", "# size = 99", "  #[character Old]"]

test "with any sheet, line endings, blank lines and comments change nothing" (seed: u64) {
  plain = jobs.job(seed).sheet
  var rng = random.new(seed), padded = ""
  for line in plain.lines() {
    padded.add(asides[rng.below(asides.size)] + endings[rng.below(endings.size)])
    padded.add(line + endings[rng.below(endings.size)])
  }

  expect parse(padded) == parse(plain)
}

fn refusal(text: Str) -> Text {
  _ = parse(text) catch e { return "{e.line}: {e.message}" }
  "accepted"
}

test "with any sheet, a comment at the end of any line is refused there" (seed: u64) {
  lines = jobs.job(seed).sheet.lines().map(line => copy line)
  comment = each("  # a note", "\t#\ta note", " #")
  for at, line in lines {
    if line.is_empty() { continue }
    var noted = copy lines
    noted[at].add(comment)
    expect refusal(noted.join("\n")).starts_with("{at + 1}: ")
  }
}

test "a style's name or a color's can have # as a word" {
  text = house_text().replace("Brand Red", "Red # 2").replace("Strong", "Strong # 2")
  expect refusal(text) == "accepted"
}

test refusal {
  ""                                         => "1: the sheet has no paragraph style"
  "size = 3"                                 => "1: expected a heading such as [paragraph Body] first"
  "[table A]"                                => "1: expected [colors], [paragraph NAME] or [character NAME]"
  "[paragraph A>B]"                          => "1: expected [colors], [paragraph NAME] or [character NAME]"
  "[character A]\n[character A]"             => "2: [character A] appears twice"
  "[character A]\nbold"                      => "2: expected NAME = VALUE"
  "[character A]\r\r\nbold"                  => "3: expected NAME = VALUE"
  "[character A]\nsize=1\nsize=2"            => `3: "size" is set twice`
  "[character A]\nslant=1"                   => "2: expected font, size, weight, color or based on"
  "[character A]\ncolor=Teal"                => `2: "Teal" isn't a color: expected a house color, #RRGGBB or cmyk(C, M, Y, K)`
  "[character A]\nbased on=A"                => `1: "A" is based on a circle of styles`
  "[character A]\n[paragraph B]\nbased on=A" => `3: there's no paragraph style "A"`
  "[paragraph A]\nfont=F\nsize=1"            => `1: "A" has to set or inherit: weight, color`
  "[colors]\nRed=red"                        => "2: expected #RRGGBB or cmyk(C, M, Y, K)"
  "[colors]\ncmyk(0,0,0,0)=#000"             => `2: "cmyk(0,0,0,0)" can't be a color's name`
}

test "a parent's name has to match exactly" {
  name = each("Str", "ong", "strong", "Stronger", "")
  expect refusal("[character Strong]\n[character A]\nbased on = {name}")
    == "3: there's no character style \"{name}\""
}
