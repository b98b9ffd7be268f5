import ./clean { Cleaned, Settings }
import ./jobs
import ./model
import ./samples { ads, house_text, usual }

const adopting = Settings { ..usual, adopts: true }
const small_print = "<size 7>One</size>\n<size 7>Two</size>\n<size 7>Three</size>\n"

fn adopted(text: Str, sheet: Str = house_text()) -> Cleaned {
  clean.clean(sheet, ads([text]), adopting)
}

test "the new sheet is mine, and then a section for each adopted style" {
  result = adopted(small_print + "a<font Didot>b</font>".repeat(4))
  expect result.sheet == house_text() + """

    [character Didot]
    font = Didot

    [paragraph Body 7pt]
    based on = Body
    size = 7

    """
  expect result.report == """
    Overrides: 7 before, 0 after.
    Adopted: character Didot.
    Adopted: paragraph Body 7pt.
    """
}

test "the sections end their lines as my sheet does, even if it stops in the middle of one" {
  ending = each("\n", "\r\n", "\r")
  mine = "\u{FEFF}" + house_text().replace("\n", ending) + "# The end"
  wanted = mine + "\n\n[paragraph Body 7pt]\nbased on = Body\nsize = 7\n".replace("\n", ending)
  expect adopted(small_print, mine + each("", ending)).sheet == wanted
  expect adopted("Nothing recurs.", mine).sheet == mine
}

test "a name that's awkward in a sheet can be adopted" {
  font = each("#A", "[A]", "A = B", "based on", "Body", "é\u{A0}")
  result = adopted("a<font {font}>b</font>".repeat(3))
  expect result.report.starts_with("Overrides: 3 before, 0 after.\nAdopted: character {font}")
}

test "a near match isn't adopted, but a value that it was snapped to is" {
  text = "<font Didot><size 13.9>a</size></font>\n".repeat(3)
  expect adopted(text).sheet == house_text()
  expect clean.clean(house_text(), ads([text]), Settings { ..adopting, snap: [:sizes] }).report
    .ends_with("(lines 1, 2, 3).\nAdopted: paragraph Body Didot 14pt.")
}

fn settings_for(seed: u64) -> Settings {
  Settings {
    ..usual,
    snap: if seed % 2 == 0 { [] } else { [:everything] },
    suggest_at: 1 + Int(seed % 3),
  }
}

test "with any campaign, adopting is like pasting in the suggestions that would be used" (
  seed: u64,
) {
  campaign = jobs.campaign(seed)
  settings = settings_for(seed)
  without = clean.clean(campaign.sheet, ads(campaign.texts), settings)
  result = clean.clean(campaign.sheet, ads(campaign.texts), Settings { ..settings, adopts: true })

  // Near matches go by the old sheet, and the styles by the new one.
  findings =
    model.house(campaign.sheet).findings(campaign.texts.join(""), _ => not settings.snap.is_empty())
  offered = model.advice(without.report).filter(style => not style.section.contains("near match"))
  trial = model.house(model.with_adopted(campaign.sheet, offered))
  restyled = campaign.texts.map(
    text => trial.lines(text).map(line => trial.restyled(line.corrected(findings)))
  )
  used = offered.filter(style => restyled.any(lines => lines.any(line => line.has(style))))
  expect result.sheet == model.with_adopted(campaign.sheet, used)

  known = model.house(result.sheet)
  expect result.texts.map(text => known.cleaned_lines(text)) == restyled

  var opening: List<Text> = [known.summary(campaign.texts.join(""), result.texts.join(""))]
  opening += without.report.split_text("\n\n")[0].lines()[1..].map(line => copy line)
  for style in used {
    opening.push(
      "Adopted: {if style.is_paragraph { "paragraph" } else { "character" }} {style.name}."
    )
  }

  expect result.report.split_text("\n\n")[0] == opening.join("\n")
}

test "with any campaign, adopting does no harm, and cleaning again changes nothing" (seed: u64) {
  campaign = jobs.campaign(seed)
  settings = settings_for(seed)
  without = clean.clean(campaign.sheet, ads(campaign.texts), settings)
  result = clean.clean(campaign.sheet, ads(campaign.texts), Settings { ..settings, adopts: true })
  mine = model.house(campaign.sheet)
  known = model.house(result.sheet)
  expect known.colors == mine.colors
  expect known.paragraphs[..mine.paragraphs.size] == mine.paragraphs
  expect known.characters[..mine.characters.size] == mine.characters
  for at, text in result.texts {
    expect known.appearance(text) == mine.appearance(without.texts[at])
    expect known.override_count(text) <= mine.override_count(without.texts[at])
    expect clean.clean(result.sheet, ads([text]), usual).texts == [text]
  }

  // What's still suggested is what the next run would suggest.
  again = clean.clean(result.sheet, ads(result.texts), Settings { ..settings, snap: [] })
  expect suggested(again) == suggested(result)
}

// Which values are near matches depends on the sheet, so this leaves out those warnings.
fn suggested(result: Cleaned) -> List<Text> {
  model.advice(result.report)
    .flat_map(style => style.section.trim().lines().map(line => copy line))
    .filter(line => not line.contains("near match"))
}
