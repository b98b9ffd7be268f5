// These tests run the real main on a simulated machine.
import server/scenarios {
  CommandResult, check_all_or_nothing, check_concurrent, main_host, read_file, run_command,
  start_command, write_file,
}
import sim
import ./samples { bold_styles, house_text, small_styles }

const flyer: [u8] = embed "../examples/flyer.txt"
const cleaned_ad = "<para Body>a <char Strong>b</char>\n"
const ad_report = "Overrides: 1 before, 0 after.\n"

fn with_tool(scene: fn()) {
  scenarios.run(main, autostart: false, () => {
    write_file("house", house_text())
    write_file("ad", "a <weight bold>b</weight>\n")
    write_file("flyer", flyer)
    scene()
  })
}

fn refused(exit_code: Int, message: Str) -> CommandResult {
  CommandResult { exit_code, stderr: "styleclean: {message}\n" }
}

test "cleaned copy is printed or saved, and the report goes to standard error" with scenarios {
  with_tool(() => {
    expect run_command("-s house ad") == CommandResult { stdout: cleaned_ad, stderr: ad_report }
    expect run_command("-s house ad -o out") == CommandResult { stderr: ad_report }
    expect read_file("out") == cleaned_ad
  })
}

test "the example in README.md" with scenarios {
  with_tool(() => {
    result = run_command("-s house flyer --snap colors")
    expect result.exit_code == 0
    expect result.stdout == """
      <para Headline>Summer Sale
      <para Subhead><size 13.9>This weekend only</size>
      <para Body>Peaches, <char Price>$2</char> a pound
      <para Body>Cherries, <char Price>$4</char> a pound
      <para Body><size 7>While supplies last.</size>
      <para Body><size 7>Limit <char Strong>two</char> per customer.</size>
      <para Body><size 7>Prices may vary by store.</size>

      """
    expect result.stderr == """
      Overrides: 17 before, 6 after.
      Not changed: size 13.9 is near 14 (line 2).
      Changed: color #C9112E is now Brand Red (line 4).

      Suggested styles, to add to the sheet:

      # For 3 paragraphs (lines 5, 6, 7).
      [paragraph Body 7pt]
      based on = Body
      size = 7

      """
  })
}

test "--suggest-at sets how often is often enough, and a near match gets a warning" with scenarios {
  with_tool(() => {
    expect not run_command("-s house flyer --suggest-at 4").stderr.contains("[paragraph")
    expect run_command("-s house flyer --suggest-at 1").stderr.contains("""
      # For 1 paragraph (line 2).
      # Its size is a near match, which you may want to snap instead.
      [paragraph Subhead 13.9pt]
      """)
  })
}

test "the tolerances decide what's reported, and not what's written" with scenarios {
  with_tool(() => {
    usual = run_command("-s house flyer")
    expect usual.stderr.contains("size 13.9 is near") and usual.stderr.contains("#C9112E is near")
    strict = run_command("-s house flyer --size-within 0.05 --color-within 0")
    expect not strict.stderr.contains("near") and strict.stdout == usual.stdout
    expect run_command("-s house flyer --size-within -1").exit_code == 2
    expect run_command("-s house flyer --color-within 101").exit_code == 2
  })
}

test "--snap takes a kind or a value, and may be repeated" with scenarios {
  with_tool(() => {
    everything = run_command("-s house flyer --snap all")
    expect everything.stdout.contains("<para Subhead>This weekend only\n")
    expect everything.stdout.contains("<char Price>$4</char>")
    expect run_command("-s house flyer --snap sizes --snap '#c9112e'") == everything
    expect run_command("-s house flyer --snap 13.9 --snap colors") == everything
    expect run_command("-s house flyer --snap fonts").exit_code == 2
  })
}

test "no other option with a value may be repeated, in either spelling" with scenarios {
  with_tool(() => {
    write_file("other", house_text())
    (arguments, name) = each(
      ("-s other -o house", "--styles"),
      ("--styles other -o house", "--styles"),
      ("-shouse", "--styles"),
      ("-o out --out=out", "--out"),
      ("--out out -o saved", "--out"),
      ("--out-dir clean --out-dir clean", "--out-dir"),
      ("--adopt new --adopt newer", "--adopt"),
      ("--size-within 0.5 --size-within 0.5", "--size-within"),
      ("--color-within 1 --color-within 2", "--color-within"),
      ("--suggest-at 3 --suggest-at 3", "--suggest-at"),
    )
    result = run_saving_nothing("-s house ad {arguments}")
    expect result.exit_code == 2 and result.stdout == ""
    expect result.stderr.contains(" {name} was given twice")
  })
}

test "a byte order mark and line endings get through" with scenarios {
  with_tool(() => {
    write_file("ad", "\u{FEFF}a\r\nb")
    expect run_command("-s house ad").stdout == "\u{FEFF}<para Body>a\r\n<para Body>b"
  })
}

fn expect_cleaned(ad: Str, wanted: Str, report_has: Str, options: Str = "", more_styles: Str = "") {
  with_tool(() => {
    write_file("house", house_text() + more_styles)
    write_file("ad", ad)
    result = run_command("-s house ad {options}")
    expect result.exit_code == 0
    expect result.stdout == wanted
    expect result.stderr.contains(report_has)
  })
}

test "a spacer keeps its size" with scenarios {
  expect_cleaned(
    "One\n<size 36></size>\nTwo\n",
    "<para Body>One\n<para Body><size 36></size>\n<para Body>Two\n",
    "1 before, 1 after",
  )
}

test "a blank line in small print stays small, and counts for a suggestion" with scenarios {
  expect_cleaned(
    "<size 7>Terms apply.\n\nSee store.</size>\n",
    """
      <para Body><size 7>Terms apply.</size>
      <para Body><size 7></size>
      <para Body><size 7>See store.</size>

      """,
    "For 3 paragraphs (lines 1, 2, 3)",
  )
}

test "a blank line gets the paragraph style that fits it" with scenarios {
  expect_cleaned(
    "<font Futura><size 24><weight bold><color #C8102E>Summer\n\nSale</color></weight></size></font>\n",
    "<para Headline>Summer\n<para Headline>\n<para Headline>Sale\n",
    "12 before, 0 after",
  )
}

test "a blank line gets the character style that fits it" with scenarios {
  expect_cleaned(
    "<weight bold><size 36>\r\n</size></weight>Two\r\n",
    "<para Body><char Strong><size 36></size></char>\r\n<para Body>Two\r\n",
    "2 before, 1 after",
  )
}

test "a blank line that needs no tags has none" with scenarios {
  expect_cleaned(
    "<size 7>One\n</size>\n\n<para Headline>\n<size 10></size>\nTwo\n",
    "<para Body><size 7>One</size>\n\n\n<para Headline>\n\n<para Body>Two\n",
    "1 before, 1 after",
  )
}

test "a blank line's near match is reported, and snapped on request" with scenarios {
  expect_cleaned(
    "<size 13.9></size>\n<size 24.2></size>\n",
    "<para Body><size 14></size>\n<para Body><size 24.2></size>\n",
    "size 24.2 is near 24 (line 2)",
    options: "--snap 13.9",
  )
}

test "a blank line has its look at its last opening tag, other than <para>" with scenarios {
  expect_cleaned(
    "<size 36></size><font Didot></font>\n<size 4><para Subhead></size>\n",
    "<para Body><font Didot></font>\n<para Subhead><size 4></size>\n",
    "2 before, 2 after",
  )
}

test "tags around nothing are dropped beside text, and after the last line ending" with scenarios {
  expect_cleaned("Sale<size 36></size>\n<size 36></size>", "<para Body>Sale\n", "0 before, 0 after")
}

test "a mistake names its file and place, and nothing is written" with scenarios {
  with_tool(() => {
    write_file("bad", "a\nb</size>")
    expect run_command("-s house bad -o out") == refused(1, "bad:2:2: no <size> is open here")
    expect run_command("-s bad ad -o out") == refused(1, "bad:1: expected NAME = VALUE")
    expect read_file("out") is none
  })
}

test "a comment after a font's name is refused, with its place" with scenarios {
  with_tool(() => {
    why = "isn't a font: a name can't have # as a word on its own"
    write_file("noted", house_text().replace("Garamond", "Garamond  # body face"))
    expect run_saving_nothing("-s noted ad --adopt new")
      == refused(1, "noted:8: \"Garamond  # body face\" {why}")
    write_file("ad", "Peaches\n<font Didot # display>Sale</font>\n")
    expect run_command("-s house ad") == refused(1, "ad:2:1: \"Didot # display\" {why}")
  })
}

test "a font's name can have # in a word" with scenarios {
  expect_cleaned(
    "<para Subhead><size 13.9>Fresh</size>\n<para Body>Ripe <font Caslon #540>peaches</font>\n",
    "<para Subhead>Fresh\n<para Body>Ripe <char Script>peaches</char>\n",
    "Overrides: 2 before, 0 after.",
    options: "--snap 13.9 --snap colors",
    more_styles: "[character Script]\nfont = Caslon #540\n",
  )
}

test "a file that can't be read or written is reported" with scenarios {
  with_tool(() => {
    write_file("latin1", [0xE9])
    expect run_command("-s house x") == refused(2, "x: no such file or folder")
    expect run_command("-s house latin1").exit_code == 2
    expect run_command("-s house ad -o missing/out").exit_code == 3
  })
}

test "an input is never overwritten" with scenarios {
  with_tool(() => {
    out = each("ad", "./ad", "house")
    before = (read_file("ad"), read_file("house"))
    expect run_command("-s house ad -o {out}") == refused(2, "--out would overwrite an input")
    expect (read_file("ad"), read_file("house")) == before
  })
}

test "whatever fails, the output is the old file or the new one" with scenarios {
  with_tool(() => {
    write_file("out", "last week's ad")
    check_all_or_nothing("-s house ad -o out")
  })
}

test "two runs that save to one file act as if one ran after the other" with scenarios {
  with_tool(() => check_concurrent("-s house ad -o out", "-s house flyer -o out"))
}

test "a reader that goes away ends the tool with 141" with scenarios {
  with_tool(() => {
    process = start_command("-s house ad")
    process.close_output()
    expect process.wait_for_exit(1m) == 141
  })
}

const price =
  "<font Futura><size 18><weight bold><color #C8102E>PRICE</color></weight></size></font>"

// The ticket's three ads.
fn with_campaign(scene: fn()) {
  with_tool(() => {
    write_file(
      "ad1",
      """
        <para Headline>Peach Week
        <para Body>Now {price.replace("PRICE", "$2")} a pound.
        <para Body><size 7>While supplies last.</size>

        """,
    )
    write_file(
      "ad2",
      """
        <para Body>Plums {price.replace("PRICE", "$3")}, figs {price.replace("PRICE", "$5")}.
        <para Body><size 7>Limit <weight bold>two</weight> each.</size>

        """,
    )
    write_file(
      "spring/ad3",
      "<para Body><size 7>Prices may vary.</size>\n<para Body>By <font Didot>Harbor</font>.\n",
    )
    scene()
  })
}

// The result of a command that has to leave every file and folder as it was.
fn run_saving_nothing(arguments: Str) -> CommandResult {
  before = on_disk()
  result = run_command(arguments)
  expect on_disk() == before
  result
}

fn on_disk() -> (Map<Text, List<u8>>, Bool) {
  var found = (Map<Text, List<u8>>(), false)
  main_host().edit_disk(disk => { found = (disk.files, disk.is_folder("clean")) })
  found
}

test "a campaign is saved in a folder, with one report" with scenarios {
  with_campaign(() => {
    result = run_command("-s house ad1 ad2 spring/ad3 --out-dir clean/new")
    expect result.exit_code == 0 and result.stdout == ""
    expect result.stderr.starts_with("Overrides: 19 before, 12 after.\n")
    expect result.stderr.contains("# For 3 paragraphs (ad1 line 3; ad2 line 2; spring/ad3 line 1).")
    for (given, saved) in [("ad1", "ad1"), ("ad2", "ad2"), ("spring/ad3", "ad3")] {
      expect read_file("clean/new/{saved}") == run_command("-s house {given}").stdout
    }
  })
}

test "one copy may have --out-dir, and its report is as usual" with scenarios {
  with_tool(() => {
    usual = run_command("-s house flyer")
    expect run_command("-s house flyer --out-dir clean") == CommandResult { stderr: usual.stderr }
    expect read_file("clean/flyer") == usual.stdout
  })
}

test "several copies need --out-dir, which can't go with --out" with scenarios {
  with_tool(() => {
    expect run_saving_nothing("-s house ad flyer {each("", "-o out")}")
      == refused(2, "several copies need --out-dir")
    expect run_saving_nothing("-s house {each("ad", "ad flyer")} -o out --out-dir clean")
      == refused(2, "--out can't go with --out-dir")
    expect run_saving_nothing("-s house --out-dir clean").exit_code == 2
  })
}

test "one bad input saves nothing, not even the folder" with scenarios {
  with_tool(() => {
    write_file("open", "Fine.\n<size 7>Small\n")
    write_file("close", "print</size>\n")
    (inputs, refusal) = each(
      ("-s house ad open close", refused(1, "open:2:1: this tag is never closed")),
      ("-s open ad flyer", refused(1, "open:1: expected NAME = VALUE")),
      ("-s house ad x", refused(2, "x: no such file or folder")),
      ("-s house ad .", refused(2, ".: it's a folder")),
    )
    expect run_saving_nothing("{inputs} --out-dir clean {each("", "--adopt new")}") == refusal
  })
}

test "nothing is saved if an output would be an input, or another output" with scenarios {
  with_tool(() => {
    write_file("old/ad", "Old.\n")
    write_file("old/house", "Old.\n")
    (arguments, message) = each(
      (
        "ad old/ad --out-dir clean",
        "clean/ad (from ad) and clean/ad (from old/ad) would be one file",
      ),
      ("flyer old/ad --out-dir old", "old/ad (from old/ad) would overwrite an input"),
      ("old/house --out-dir .", "./house (from old/house) would overwrite an input"),
      ("ad flyer --out-dir flyer", "--out-dir would overwrite an input"),
    )
    expect run_saving_nothing("-s house {arguments}") == refused(2, message)
  })
}

test "a copy that can't be saved stops the run, and those before it stay" with scenarios {
  with_campaign(() => {
    write_file("clean/ad2/in-the-way", "")
    expect run_command("-s house ad1 ad2 spring/ad3 --out-dir clean")
      == refused(3, "can't write the cleaned copy: clean/ad2: it's a folder")
    expect read_file("clean/ad1") == run_command("-s house ad1").stdout
    expect read_file("clean/ad3") is none
    expect run_command("-s house ad1 --out-dir flyer").exit_code == 3
  })
}

test "on a disk that ignores case, one cleaned copy doesn't replace another" with scenarios {
  with_tool(() => {
    main_host().edit_disk(disk => { disk.ignores_case = true })
    write_file("old/AD", "Old.\n")
    command = "-s house ad old/AD --out-dir clean"
    expect run_command(command)
      == refused(3, "clean/AD (from old/AD) would overwrite an earlier output")
    expect read_file("clean/ad") == cleaned_ad
    expect run_saving_nothing(command).exit_code == 2
  })
}

test "two runs of one campaign don't get in each other's way" with scenarios {
  with_tool(
    () => check_concurrent("-s house ad flyer --out-dir clean", "-s house flyer ad --out-dir clean")
  )
}

test "a campaign's recurring exceptions are adopted, and its copies are then clean" with scenarios {
  with_campaign(() => {
    sheet = each("new", "adopted/new")
    expect run_command("-s house ad1 ad2 spring/ad3 --out-dir adopted --adopt {sheet}")
      == CommandResult {
        stderr: """
          Overrides: 19 before, 1 after.
          Adopted: paragraph Body 7pt.
          Adopted: character Price Futura 18pt.

          """,
      }

    expect run_command("-s {sheet} adopted/ad3") == CommandResult {
      stdout: "<para Body 7pt>Prices may vary.\n<para Body>By <font Didot>Harbor</font>.\n",
      stderr: "Overrides: 1 before, 1 after.\n",
    }
  })
}

test "a slip isn't adopted, and nothing is snapped to an adopted size" with scenarios {
  slips =
    ["Fruit", "Fish", "Bread"].map(word => "<para Subhead><size 13.9>{word}</size>\n").join("")
  small = ["One", "Two", "Three"].map(word => "<para Body><size 7>{word}</size>\n").join("")
  last = "<para Body><size 7.2>Four</size>\n"
  expect_cleaned(
    slips + small + last,
    "{slips}<para Body 7pt>One\n<para Body 7pt>Two\n<para Body 7pt>Three\n{last}",
    """
      Overrides: 7 before, 4 after.
      Not changed: size 13.9 is near 14 (lines 1, 2, 3).
      Adopted: paragraph Body 7pt.

      Suggested styles, to add to the sheet:

      # For 3 paragraphs (lines 1, 2, 3).
      # Its size is a near match, which you may want to snap instead.
      [paragraph Subhead 13.9pt]
      """,
    options: "--adopt new --snap 7.2",
  )
}

test "a style that no copy would use isn't adopted" with scenarios {
  ad = """
    <para Body><size 7>One</size>
    <para Body><size 7>Two</size>
    <para Body><size 7>Three</size>
    <para Body>A<size 7>1</size> B<size 7>2</size> C<size 7>3</size>

    """
  expect_cleaned(
    ad,
    ad.replace("<size 7>", "<char 7pt>").replace("</size>", "</char>"),
    "Overrides: 6 before, 0 after.\nAdopted: character 7pt.\n",
    options: "--adopt new",
  )
}

test "with nothing to adopt, the new sheet is just mine" with scenarios {
  with_tool(() => {
    expect run_command("-s house ad --adopt new -o out") == CommandResult { stderr: ad_report }
    expect read_file("new") == house_text() and read_file("out") == cleaned_ad
  })
}

test "one ad is redone safely with the new sheet, but --adopt would replace that" with scenarios {
  with_tool(() => {
    for name in ["ad1", "ad2", "ad3"] { write_file(name, "<size 7>Legal</size>\n") }
    expect run_command("-s house ad1 ad2 ad3 --out-dir clean --adopt new").exit_code == 0

    write_file("ad1", "<size 7>Redone</size>\n")
    expect run_command("-s new ad1 --out-dir clean").exit_code == 0
    expect read_file("clean/ad1") == "<para Body 7pt>Redone\n"
    expect run_command("-s new clean/ad2").stdout == "<para Body 7pt>Legal\n"

    expect run_command("-s house ad1 --out-dir clean --adopt new").exit_code == 0
    expect read_file("new") == house_text()
  })
}

test "the new sheet can't be an input or another output" with scenarios {
  with_tool(() => {
    (arguments, message) = each(
      ("--adopt ./house", "--adopt would overwrite an input"),
      ("flyer --out-dir clean --adopt flyer", "--adopt would overwrite an input"),
      ("--out-dir clean --adopt clean/../house", "--adopt would overwrite an input"),
      ("-o new --adopt ./new", "--adopt and --out would be one file"),
      ("--out-dir clean --adopt clean", "--out-dir and --adopt would be one file"),
      ("--out-dir clean --adopt clean/ad", "--adopt and clean/ad (from ad) would be one file"),
    )
    expect run_saving_nothing("-s house ad {arguments}") == refused(2, message)
  })
}

test "the new sheet is saved before any copy" with scenarios {
  with_tool(() => {
    expect run_command("-s house ad --adopt missing/new {each("", "--out-dir clean")}")
      == refused(3, "can't write the new sheet: missing/new: no such file or folder")
    expect read_file("clean/ad") is none
    expect run_command("-s house ad --adopt new -o missing/out").exit_code == 3
    expect read_file("new") == house_text()
  })
}

test "whatever fails, each file of a campaign is whole, and they're saved in order" with scenarios {
  with_campaign(() => {
    files: List<Text> = ["new", "clean/ad1", "clean/ad2"]
    command = "-s house ad1 ad2 --out-dir clean --adopt new"
    expect run_command(command).exit_code == 0
    wanted = files.map(file => read_file(file))
    for file in files { write_file(file, "old") }

    passes = each(0..24)
    main_host().edit_disk(disk => { disk.failing_changes = [passes] })
    exit_code = run_command(command).exit_code
    found = files.map(file => read_file(file))
    saved = found.count(text => text != "old")
    expect found[..saved] == wanted[..saved]
    expect exit_code == 3 or (exit_code == 0 and saved == files.size)
  })
}

test "an untagged line of small print gets a paragraph style, and a footnote mark doesn't"
    with scenarios {
  expect_cleaned(
    """
      Peaches<size 7>1</size>
      <size 7>While supplies last.</size>
      See you soon.

      """,
    """
      <para Body>Peaches<char Fine>1</char>
      <para Legal>While supplies last.
      <para Body>See you soon.

      """,
    "Overrides: 2 before, 0 after.",
    more_styles: small_styles,
  )
}

test "a bold line with one plain word gets the bold paragraph style, and not the reverse"
    with scenarios {
  expect_cleaned(
    """
      <weight bold>Everything must go</weight> now
      Come and get it <weight bold>now</weight>
      <weight bold>Members save more.</weight>

      """,
    """
      <para Callout>Everything must go<char Plain> now</char>
      <para Body>Come and get it <char Strong>now</char>
      <para Callout>Members save more.

      """,
    "Overrides: 3 before, 0 after.",
    more_styles: bold_styles,
  )
}

test "a space, an accented letter and << are one character each" with scenarios {
  expect_cleaned(
    """
      <weight bold>Café</weight> now
      <weight bold>A<<B</weight> ok
      <weight bold>A B C</weight> now

      """,
    """
      <para Body><char Strong>Café</char> now
      <para Body><char Strong>A<<B</char> ok
      <para Callout>A B C<char Plain> now</char>

      """,
    "Overrides: 3 before, 0 after.",
    more_styles: bold_styles,
  )
}

test "characters decide an untagged line's style, and not stretches" with scenarios {
  expect_cleaned(
    """
      <font Futura><size 14><weight bold>A</weight> big summer sale<weight bold>!</weight></size></font>

      """,
    "<para Deck><char Strong>A</char> big summer sale<char Strong>!</char>\n",
    "Overrides: 8 before, 0 after.",
    more_styles: bold_styles,
  )
}

test "an untagged blank line counts as one character" with scenarios {
  expect_cleaned(
    """
      <size 7>Terms apply.

      See store.</size>

      <size 7>While supplies last.</size>*

      """,
    """
      <para Legal>Terms apply.
      <para Legal>
      <para Legal>See store.

      <para Body><char Fine>While supplies last.</char>*

      """,
    "Overrides: 4 before, 0 after.",
    more_styles: small_styles,
  )
}

test "an untagged line's style goes by its look after --snap" with scenarios {
  expect_cleaned(
    "<size 7.2>One per customer.</size>\n<size 6.9>No rain checks.</size>\n",
    "<para Legal>One per customer.\n<para Body><size 6.9>No rain checks.</size>\n",
    "Overrides: 2 before, 1 after.",
    options: "--snap 7.2",
    more_styles: small_styles,
  )
}

test "an adopted paragraph style is used for untagged lines" with scenarios {
  expect_cleaned(
    """
      <size 7>One</size>
      <size 7>Two</size>
      <size 7>Three</size>
      A<size 7>1</size> B<size 7>2</size> C<size 7>3</size>

      """,
    """
      <para Body 7pt>One
      <para Body 7pt>Two
      <para Body 7pt>Three
      <para Body>A<char 7pt>1</char> B<char 7pt>2</char> C<char 7pt>3</char>

      """,
    "Overrides: 6 before, 0 after.\nAdopted: paragraph Body 7pt.\nAdopted: character 7pt.",
    options: "--adopt new",
  )
}

test "an untagged line keeps an applied character style, unless losing it saves an override"
    with scenarios {
  expect_cleaned(
    """
      <char Kicker><size 14>Sale</size></char>
      <char Kicker><font Futura><size 14>Today</size></font></char>

      """,
    """
      <para Body><char Kicker><size 14>Sale</size></char>
      <para Subhead>Today

      """,
    "Overrides: 3 before, 1 after.",
    more_styles: """
      [character Kicker]
      size = 12
      weight = bold

      """,
  )
}

test "a character style that would be replaced counts as lost, but not on a tagged line"
    with scenarios {
  expect_cleaned(
    """
      <weight bold>Everything must go</weight><char Fine> see terms</char>
      <weight bold>Everything must go</weight><size 7> see terms</size>
      <para Callout>Sale<char Fine><weight regular> see terms</weight></char>

      """,
    """
      <para Body><char Strong>Everything must go</char><char Fine> see terms</char>
      <para Callout>Everything must go<char Footnote> see terms</char>
      <para Callout>Sale<char Footnote> see terms</char>

      """,
    "Overrides: 4 before, 0 after.",
    more_styles: """
      [paragraph Callout]
      based on = Body
      weight = bold
      [character Fine]
      size = 7
      [character Footnote]
      size = 7
      weight = regular

      """,
  )
}

test "if an untagged line has to lose a character style, the fewest characters do" with scenarios {
  expect_cleaned(
    """
      <char Fine><weight bold>No refunds</weight> ever</char>
      <char Fine><weight bold>No</weight> refunds</char>
      <char Fine><weight bold>Café</weight> tax</char>

      """,
    """
      <para Callout><char Fine>No refunds</char><char Footnote> ever</char>
      <para Body><char Warning>No</char><char Fine> refunds</char>
      <para Body><char Warning>Café</char><char Fine> tax</char>

      """,
    "Overrides: 3 before, 0 after.",
    more_styles: """
      [paragraph Callout]
      based on = Body
      weight = bold
      [character Fine]
      size = 7
      [character Footnote]
      size = 7
      weight = regular
      [character Warning]
      size = 7
      weight = bold

      """,
  )
}

test "of the styles that lose nothing, an untagged line gets the one that styles the least"
    with scenarios {
  expect_cleaned(
    """
      <weight bold>Everything is </weight><char Price>$2</char>
      <char Fine>Prices may vary.</char>
      <size 7>Prices may vary.</size>

      """,
    """
      <para Callout>Everything is <char Price>$2</char>
      <para Body><char Fine>Prices may vary.</char>
      <para Legal>Prices may vary.

      """,
    "Overrides: 2 before, 0 after.",
    more_styles: """
      [paragraph Callout]
      based on = Body
      weight = bold
      [paragraph Legal]
      based on = Body
      size = 7
      [character Fine]
      size = 7

      """,
  )
}

// Acts as another program on the same machine.
fn meanwhile(change: fn() fails io.Error) {
  main_host().run_function(() => change() catch e { panic("{e}") })
}

// Runs the command again and again, with the change made before each of its file operations in
// turn.
fn at_each_moment(
  arguments: Str,
  change: concurrent fn() fails io.Error,
  check: fn(CommandResult),
) {
  var moment = 1
  loop {
    (result, changed) =
      sim.pause_at_file_operation(moment, 1m, () => run_command(arguments), _ => meanwhile(change))
    if changed is none { break }
    check(result)
    moment += 1
  }

  expect moment > 1
}

// Renames a new file over the old one, as most editors do.
fn save_anew(name: Str) {
  path = system.any_path(name)
  io.save(path, io.read(path))
}

fn with_ads(scene: fn()) {
  with_tool(() => {
    write_file("ads/sale", "Old\n")
    meanwhile(() => {
      file_details.make_symlink("ads", "to-ads")
      file_details.make_symlink("ads/sale", "sale")
    })

    scene()
  })
}

fn is_refusal(result: CommandResult) -> Bool {
  result.exit_code == 2 and result.stderr.ends_with("would overwrite an input\n")
}

test "whenever an input is saved anew, a run that would overwrite it is refused" with scenarios {
  (arguments, input) = each(
    ("ad -o ad", "ad"),
    ("ad -o AD", "ad"),
    ("ad --adopt house", "house"),
    ("ad --out-dir clean --adopt clean/../house", "house"),
    ("ad ads/sale --out-dir ads", "ads/sale"),
    ("ad ads/sale --out-dir ADS", "ads/sale"),
    ("ad ads/sale --out-dir to-ads", "ads/sale"),
    ("ad sale --out-dir ads", "ads/sale"),
    ("ads/sale -o sale", "ads/sale"),
  )
  with_ads(() => {
    main_host().edit_disk(disk => { disk.ignores_case = true })
    before = on_disk()
    at_each_moment(
      "-s house {arguments}",
      () => save_anew(input),
      result => { expect is_refusal(result) and on_disk() == before },
    )
  })
}

test "whenever a link appears before the last input is read, it's caught" with scenarios {
  (options, target, link) = each(
    ("--out-dir clean", "ads", "clean"),
    ("-o out", "ads/sale", "out"),
    ("--adopt new", "house", "new"),
  )
  with_ads(
    () => at_each_moment(
      "-s house ads/sale {options}",
      () => {
        // The new text shows whether the ad had been read by now. If the run has made its output
        // already, it's too late for a link.
        if not io.exists("./{link}") {
          io.save("ads/sale", "New\n")
          file_details.make_symlink(system.any_path(target), "./{link}")
        }
      },
      result => {
        is_untouched = read_file("ads/sale") == "New\n" and read_file("house") == house_text()
        if is_refusal(result) { expect is_untouched }
        expect result.stdout != "<para Body>New\n" and read_file("ads/sale") != "<para Body>New\n"

        meanwhile(() => io.remove_tree("./{link}"))
        write_file("ads/sale", "Old\n")
        write_file("house", house_text())
      },
    )
  )
}

// Each new file may get the inode number that the one before it gave up.
test "whenever inputs and old outputs are saved anew, a valid run succeeds" with scenarios {
  names = each("clean/ad ad new house", "house new ad clean/ad", "new clean/ad")
  with_tool(() => {
    command = "-s house ad --out-dir clean --adopt new"
    expect run_command(command).exit_code == 0
    at_each_moment(
      command,
      () => for name in names.words() { save_anew(name) },
      result => {
        expect result == CommandResult { stderr: ad_report }
        expect read_file("clean/ad") == cleaned_ad and read_file("new") == house_text()
        write_file("clean/ad", "old")
        write_file("new", "old")
      },
    )
  })
}

// Some editors start a save in this way.
test "whenever an old output is removed, a valid run succeeds" with scenarios {
  with_tool(() => {
    write_file("clean/ad", "old")
    at_each_moment(
      "-s house ad {each("--out-dir clean", "-o clean/ad")}",
      () => io.remove("clean/ad"),
      result => {
        expect result == CommandResult { stderr: ad_report }
        write_file("clean/ad", "old")
      },
    )
  })
}
