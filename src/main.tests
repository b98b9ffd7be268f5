// An ordinary run, on a simulated machine. The files in end_to_end/ each take one topic further.
import server/scenarios { CommandResult, read_file, run_command, start_command, write_file }
import ./end_to_end/machine { ad_report, cleaned_ad, expect_cleaned, with_tool }

test "cleaned copy is printed or saved, and the report goes to standard error" with scenarios {
  with_tool(() => {
    expect run_command("-s house ad") == CommandResult { stdout: cleaned_ad, stderr: ad_report }
    expect run_command("-s house ad -o out") == CommandResult { stderr: ad_report }
    expect read_file("out") == cleaned_ad
  })
}

test "a byte order mark and line endings get through" with scenarios {
  with_tool(() => {
    write_file("ad", "\u{FEFF}a\r\nb")
    expect run_command("-s house ad").stdout == "\u{FEFF}<para Body>a\r\n<para Body>b"
  })
}

test "tags may overlap, and run on past a CR" with scenarios {
  expect_cleaned(
    "\u{FEFF}<size 8>Ripe <weight bold>red</size> plums\rtoday</weight> only",
    "\u{FEFF}<para Body><size 8>Ripe <char Strong>red</size> plums</char>\r"
      + "<para Body><char Strong>today</char> only",
    "Overrides: 5 before, 2 after.",
  )
}

test "a reader that goes away ends the tool with 141" with scenarios {
  with_tool(() => {
    process = start_command("-s house ad")
    process.close_output()
    expect process.wait_for_exit(1m) == 141
  })
}
