// The whole job, from cluttered copy to cleaned copy and a report. It uses no ports.
import ./copy_reader
import ./copy_writer
import ./fit
import ./near { Tolerance }
import ./report
import ./sheet { Sheet }

pub data Cleaned { text: Text, report: Text }

pub fn clean(house: Sheet, text: Str, tolerance: Tolerance) -> Cleaned {
  original = copy_reader.parse(house, text)
  restyled = fit.restyle_all(house, original)

  var findings: List<Text> = [report.summary(house, original, restyled)]
  for miss in near.find(house, original, tolerance) {
    findings.push(report.near_match(house, miss))
  }

  Cleaned { text: copy_writer.write(house, restyled), report: findings.join("\n") }
}
