// The whole job, from cluttered copy to cleaned copy and a report. It uses no ports.
import ./copy_reader
import ./copy_writer
import ./fit
import ./near { Tolerance }
import ./report
import ./sheet { Sheet }
import ./snap { Policy, Request }
import ./suggest

pub data Settings { tolerance: Tolerance, snap: List<Request>, suggest_at: Int }
pub data Cleaned { text: Text, report: Text }

pub fn clean(house: Sheet, text: Str, settings: Settings) -> Cleaned {
  original = copy_reader.parse(house, text)
  tolerance = settings.tolerance
  policy = Policy { house: near.house_values(house), tolerance, requests: settings.snap }
  restyled = fit.restyle_all(house, policy.snap(original))

  var findings: List<Text> = [report.summary(house, original, restyled)]
  misses = near.find(house, original, tolerance)
  for miss in misses {
    findings.push(report.near_match(house, miss, policy.replacement(miss.found)))
  }

  suggestions = suggest.suggest(house, restyled, settings.suggest_at)
  near_values = misses.map(miss => miss.found)
  if not suggestions.is_empty() { findings.push("\nSuggested styles, to add to the sheet:") }
  for suggestion in suggestions {
    findings.push("\n" + report.suggestion(house, suggestion, near_values))
  }

  Cleaned { text: copy_writer.write(house, restyled), report: findings.join("\n") }
}
