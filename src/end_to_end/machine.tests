// What the tests in this folder share. They run the real main on a simulated machine.
import server/scenarios { CommandResult, main_host, run_command, write_file }
import /src/main
import /src/samples { house_text }

const flyer: [u8] = embed "../../examples/flyer.txt"

// What the file named ad is cleaned to, and its report.
pub const cleaned_ad = "<para Body>a <char Strong>b</char>\n"
pub const ad_report = "Overrides: 1 before, 0 after.\n"

pub fn with_tool(scene: fn()) {
  scenarios.run(main.main, autostart: false, () => {
    write_file("house", house_text())
    write_file("ad", "a <weight bold>b</weight>\n")
    write_file("flyer", flyer)
    scene()
  })
}

pub fn refused(exit_code: Int, message: Str) -> CommandResult {
  CommandResult { exit_code, stderr: "styleclean: {message}\n" }
}

pub fn expect_cleaned(
  ad: Str,
  wanted: Str,
  report_has: Str,
  options: Str = "",
  more_styles: Str = "",
) {
  with_tool(() => {
    write_file("house", house_text() + more_styles)
    write_file("ad", ad)
    result = run_command("-s house ad {options}")
    expect result.exit_code == 0
    expect result.stdout == wanted
    expect result.stderr.contains(report_has)
  })
}

// The result of a command that has to leave every file and folder as it was.
pub fn run_saving_nothing(arguments: Str) -> CommandResult {
  before = on_disk()
  result = run_command(arguments)
  expect on_disk() == before
  result
}

pub fn on_disk() -> (Map<Text, List<u8>>, Bool) {
  var found = (Map<Text, List<u8>>(), false)
  main_host().edit_disk(disk => { found = (disk.files, disk.is_folder("clean")) })
  found
}
