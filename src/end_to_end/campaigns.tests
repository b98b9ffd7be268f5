// Several copies in one run, and --adopt.
import server/scenarios {
  CommandResult, check_concurrent, main_host, read_file, run_command, write_file,
}
import /src/samples { house_text }
import ./machine { ad_report, cleaned_ad, expect_cleaned, refused, with_tool }

const ad1: [u8] = embed "../../examples/campaign/ad1.txt"
const ad2: [u8] = embed "../../examples/campaign/ad2.txt"
const ad3: [u8] = embed "../../examples/campaign/ad3.txt"

// Three ads. Small print and a big price each recur three times among them, but in no one ad.
fn with_campaign(scene: fn()) {
  with_tool(() => {
    write_file("ad1", ad1)
    write_file("ad2", ad2)
    write_file("spring/ad3", ad3)
    scene()
  })
}

test "a campaign is saved in a folder, with one report" with scenarios {
  with_campaign(() => {
    result = run_command("-s house ad1 ad2 spring/ad3 --out-dir clean/new")
    expect result.exit_code == 0 and result.stdout == ""
    expect result.stderr.starts_with("Overrides: 19 before, 12 after.\n")
    expect result.stderr.contains("# For 3 paragraphs (ad1 line 3; ad2 line 2; spring/ad3 line 1).")
    for (given, saved) in [("ad1", "ad1"), ("ad2", "ad2"), ("spring/ad3", "ad3")] {
      expect read_file("clean/new/{saved}") == run_command("-s house {given}").stdout
    }
  })
}

test "one copy may have --out-dir, and its report is as usual" with scenarios {
  with_tool(() => {
    usual = run_command("-s house flyer")
    expect run_command("-s house flyer --out-dir clean") == CommandResult { stderr: usual.stderr }
    expect read_file("clean/flyer") == usual.stdout
  })
}

test "a campaign's recurring exceptions are adopted, and its copies are then clean" with scenarios {
  with_campaign(() => {
    sheet = each("new", "adopted/new")
    expect run_command("-s house ad1 ad2 spring/ad3 --out-dir adopted --adopt {sheet}")
      == CommandResult {
        stderr: """
          Overrides: 19 before, 1 after.
          Adopted: paragraph Body 7pt.
          Adopted: character Price Futura 18pt.

          """,
      }

    expect run_command("-s {sheet} adopted/ad3") == CommandResult {
      stdout: "<para Body 7pt>Prices may vary.\n<para Body>By <font Didot>Harbor</font>.\n",
      stderr: "Overrides: 1 before, 1 after.\n",
    }
  })
}

test "a slip isn't adopted, and nothing is snapped to an adopted size" with scenarios {
  slips =
    ["Fruit", "Fish", "Bread"].map(word => "<para Subhead><size 13.9>{word}</size>\n").join("")
  small = ["One", "Two", "Three"].map(word => "<para Body><size 7>{word}</size>\n").join("")
  last = "<para Body><size 7.2>Four</size>\n"
  expect_cleaned(
    slips + small + last,
    "{slips}<para Body 7pt>One\n<para Body 7pt>Two\n<para Body 7pt>Three\n{last}",
    """
      Overrides: 7 before, 4 after.
      Not changed: size 13.9 is near 14 (lines 1, 2, 3).
      Adopted: paragraph Body 7pt.

      Suggested styles, to add to the sheet:

      # For 3 paragraphs (lines 1, 2, 3).
      # Its size is a near match, which you may want to snap instead.
      [paragraph Subhead 13.9pt]
      """,
    options: "--adopt new --snap 7.2",
  )
}

test "a style that no copy would use isn't adopted" with scenarios {
  ad = """
    <para Body><size 7>One</size>
    <para Body><size 7>Two</size>
    <para Body><size 7>Three</size>
    <para Body>A<size 7>1</size> B<size 7>2</size> C<size 7>3</size>

    """
  expect_cleaned(
    ad,
    ad.replace("<size 7>", "<char 7pt>").replace("</size>", "</char>"),
    "Overrides: 6 before, 0 after.\nAdopted: character 7pt.\n",
    options: "--adopt new",
  )
}

test "with nothing to adopt, the new sheet is just mine" with scenarios {
  with_tool(() => {
    expect run_command("-s house ad --adopt new -o out") == CommandResult { stderr: ad_report }
    expect read_file("new") == house_text() and read_file("out") == cleaned_ad
  })
}

test "one ad is redone safely with the new sheet, but --adopt would replace that" with scenarios {
  with_tool(() => {
    for name in ["ad1", "ad2", "ad3"] { write_file(name, "<size 7>Legal</size>\n") }
    expect run_command("-s house ad1 ad2 ad3 --out-dir clean --adopt new").exit_code == 0

    write_file("ad1", "<size 7>Redone</size>\n")
    expect run_command("-s new ad1 --out-dir clean").exit_code == 0
    expect read_file("clean/ad1") == "<para Body 7pt>Redone\n"
    expect run_command("-s new clean/ad2").stdout == "<para Body 7pt>Legal\n"

    expect run_command("-s house ad1 --out-dir clean --adopt new").exit_code == 0
    expect read_file("new") == house_text()
  })
}

test "the new sheet is saved before any copy" with scenarios {
  with_tool(() => {
    expect run_command("-s house ad --adopt missing/new {each("", "--out-dir clean")}")
      == refused(3, "can't write the new sheet: missing/new: no such file or folder")
    expect read_file("clean/ad") is none
    expect run_command("-s house ad --adopt new -o missing/out").exit_code == 3
    expect read_file("new") == house_text()
  })
}

test "a copy that can't be saved stops the run, and those before it stay" with scenarios {
  with_campaign(() => {
    write_file("clean/ad2/in-the-way", "")
    expect run_command("-s house ad1 ad2 spring/ad3 --out-dir clean")
      == refused(3, "can't write the cleaned copy: clean/ad2: it's a folder")
    expect read_file("clean/ad1") == run_command("-s house ad1").stdout
    expect read_file("clean/ad3") is none
    expect run_command("-s house ad1 --out-dir flyer").exit_code == 3
  })
}

test "whatever fails, each file of a campaign is whole, and they're saved in order" with scenarios {
  with_campaign(() => {
    files: List<Text> = ["new", "clean/ad1", "clean/ad2"]
    command = "-s house ad1 ad2 --out-dir clean --adopt new"
    expect run_command(command).exit_code == 0
    wanted = files.map(file => read_file(file))
    for file in files { write_file(file, "old") }

    passes = each(0..24)
    main_host().edit_disk(disk => { disk.failing_changes = [passes] })
    exit_code = run_command(command).exit_code
    found = files.map(file => read_file(file))
    saved = found.count(text => text != "old")
    expect found[..saved] == wanted[..saved]
    expect exit_code == 3 or (exit_code == 0 and saved == files.size)
  })
}

test "two runs of one campaign don't get in each other's way" with scenarios {
  with_tool(
    () => check_concurrent("-s house ad flyer --out-dir clean", "-s house flyer ad --out-dir clean")
  )
}
