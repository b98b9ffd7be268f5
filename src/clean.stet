// The whole job, from cluttered copy to cleaned copy and a report. It uses no ports.
import ./adopt
import ./copy_reader
import ./copy_writer
import ./document { Document, Paragraph }
import ./fit_rules
import ./look { Value }
import ./near { Tolerance }
import ./places { Places }
import ./report
import ./sheet { Sheet }
import ./sheet_reader
import ./snap { Policy, Request }
import ./suggest

pub data Settings {
  tolerance: Tolerance,
  snap: List<Request>,
  suggest_at: Int,
  adopts: Bool = false,
}

// One tagged copy, and what to call it.
pub data Source { name: Text, text: Text }
pub data BadCopy { name: Text, mistake: copy_reader.CopyError }

// `texts` has each cleaned copy, in the order that they were given, and `sheet` is the sheet that
// goes with them.
pub data Cleaned { texts: List<Text>, sheet: Text, report: Text }

pub fn clean(house_text: Str, sources: [Source], settings: Settings) -> Cleaned {
  // Only a sheet or a copy that can't be read is refused.
  claim succeeds
    == (sheet_reader.parse(house_text) returns house
      and every source in sources { copy_reader.parse(house, source.text) succeeds })

  claim if succeeds { result.texts.size == sources.size }

  // The sheet only ever grows at its end, and only on request.
  claim if succeeds {
    result.sheet.starts_with(house_text) and (settings.adopts or result.sheet == house_text)
  }

  // Looks and near matches go by the house's sheet, and the best styles by the one that's returned.
  claim if succeeds and sheet_reader.parse(house_text) returns house {
    sheet_reader.parse(result.sheet) returns styles
      and styles.extends(house)
      and every at, source in sources {
        if copy_reader.parse(house, source.text) returns before {
          copy_reader.parse(styles, result.texts[at]) returns after
            and is_cleaned(styles, settings.policy(house), before, after)
            and suits_untagged_lines(styles, settings.policy(house).snap(before), after)
            and (if settings.snap.is_empty() { looks_the_same(before, after) })
        }
      }
  }

  // The report has a line for every near match, which says what was really done with it.
  claim if succeeds
      and sheet_reader.parse(house_text) returns house
      and read_all(house, sources) returns originals
      and document.all_paragraphs(originals) returns before
      and near.find(house, before, settings.tolerance) returns found {
    near.lists_near_matches(found, house, before, settings.tolerance) and every miss in found {
      result.report.contains(
        report.near_match(
          house,
          places_in(sources, originals),
          miss,
          settings.policy(house).replacement(miss.found),
        )
      )
    }
  }

  // A suggestion is only listed if it has as many uses as were asked for.
  claim before report.suggestion(_, _, listed, _) { listed.lines.size >= settings.suggest_at }

  house = sheet_reader.parse(house_text)
  originals = read_all(house, sources)
  before = document.all_paragraphs(originals)
  misses = near.find(house, before, settings.tolerance)
  near_values = Set.of(misses.map(miss => miss.found))

  policy = settings.policy(house)
  snapped = originals.map(original => policy.snap(original))
  draft = best_draft(house_text, house, snapped, near_values, settings)
  after = document.all_paragraphs(draft.copies)

  // Snapping and then restyling is all that has happened to each paragraph.
  prove every at, original in originals {
    every line, paragraph in draft.copies[at].paragraphs {
      policy.is_snapped(original.paragraphs[line], snapped[at].paragraphs[line])
        and fit_rules.is_restyled(draft.styles, snapped[at].paragraphs[line], paragraph)
    }
  }

  // That's what it means to be cleaned.
  prove every at, original in originals {
    is_cleaned(draft.styles, policy, original, draft.copies[at])
      and suits_untagged_lines(draft.styles, policy.snap(original), draft.copies[at])
  }

  places = places_in(sources, originals)
  var findings: List<Text> = [report.summary(draft.styles, before, after)]
  findings += misses.map(
    miss => report.near_match(house, places, miss, policy.replacement(miss.found))
  )
  findings += draft.adopted.map(style => report.adoption(style))

  suggestions = suggest.suggest(draft.styles, after, settings.suggest_at)
  if not suggestions.is_empty() { findings.push("\nSuggested styles, to add to the sheet:") }
  for suggestion in suggestions {
    findings.push("\n" + report.suggestion(draft.styles, places, suggestion, near_values))
  }

  prove every at, miss in misses {
    findings[at + 1] == report.near_match(house, places, miss, policy.replacement(miss.found))
  }

  proof join_has_each(findings, "\n")
  texts = draft.copies.map(cleaned => copy_writer.write(draft.styles, cleaned))

  // It's just as true of what the written text says.
  prove every at, original in originals {
    copy_reader.parse(draft.styles, texts[at]) returns written
      and written.matches(draft.copies[at])
      and is_cleaned(draft.styles, policy, original, written)
      and suits_untagged_lines(draft.styles, policy.snap(original), written)
      and (if settings.snap.is_empty() { looks_the_same(original, written) })
  }

  Cleaned { texts, sheet: draft.sheet_text, report: findings.join("\n") }
}

// Restyles the copies, and then again with what that suggests, if it's to be adopted.
fn best_draft(
  house_text: Str,
  house: Sheet,
  copies: [Document],
  near_values: Set<Value>,
  settings: Settings,
) -> adopt.Draft {
  plain = adopt.draft(house_text, house, [], copies)
  if not settings.adopts { return plain }

  // Adopting a near match would turn a slip into a house value.
  offered = suggest.suggest(house, document.all_paragraphs(plain.copies), settings.suggest_at)
    .filter(style => style.near_matches(near_values).is_empty())
  if offered.is_empty() { plain } else { adopt.adopt(house_text, house, offered, copies) }
}

// Each copy is read on its own, so no tag runs on into the next.
fn read_all(house: Sheet, sources: [Source]) -> List<Document> {
  sources.map(source => copy_reader.parse(house, source.text) catch mistake {
    fail BadCopy { name: source.name, mistake }
  })
}

fn places_in(sources: [Source], originals: [Document]) -> Places {
  Places(List.filled_by(sources.size, at => (sources[at].name, originals[at].paragraphs.size)))
}

fn Settings.policy(self, house: Sheet) -> Policy {
  claim result.tolerance == @tolerance and result.requests == @snap
  claim every value: Value { result.house.has(value) == near.is_house_value(house, value) }

  Policy { house: near.house_values(house), tolerance: @tolerance, requests: @snap }
}

spec fn is_cleaned(house: Sheet, policy: Policy, before: Document, after: Document) -> Bool {
  after.has_byte_order_mark == before.has_byte_order_mark
    and after.paragraphs.size == before.paragraphs.size
    and every at, paragraph in after.paragraphs {
      is_cleaned_paragraph(house, policy, before.paragraphs[at], paragraph)
    }
}

// The text is the same, each look has changed just as was asked, and the styles are the best.
spec fn is_cleaned_paragraph(
  house: Sheet,
  policy: Policy,
  before: Paragraph,
  after: Paragraph,
) -> Bool {
  after.ending == before.ending
    and fit_rules.has_best_style(house, fit_rules.applied_style(before), after)
    and document.each_letter(
      before.runs,
      after.runs,
      (was, now) => policy.is_snapped_look(was.look, now.look)
        and fit_rules.is_well_styled(house, after.style, was.style, now),
    )
}

spec fn suits_untagged_lines(house: Sheet, snapped: Document, after: Document) -> Bool {
  after.paragraphs.size == snapped.paragraphs.size and every at, paragraph in after.paragraphs {
    fit_rules.suits_if_untagged(house, snapped.paragraphs[at], paragraph.style)
  }
}

spec fn looks_the_same(before: Document, after: Document) -> Bool {
  after.paragraphs.size == before.paragraphs.size and every at, paragraph in after.paragraphs {
    document.each_letter(
      before.paragraphs[at].runs,
      paragraph.runs,
      (was, now) => now.look == was.look,
    )
  }
}

proof fn join_has_each(parts: [[u8]], separator: [u8]) {
  claim every part in parts { parts.join(separator).contains(part) }

  if parts.size > 1 {
    earlier = parts[..parts.size - 1]
    join_has_each(earlier, separator)
    prove appears_at(
      parts.join(separator),
      parts[parts.size - 1],
      earlier.join(separator).size + separator.size,
    )
  }
}
