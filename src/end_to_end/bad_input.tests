// Inputs that have mistakes, and files that can't be used.
import server/scenarios { read_file, run_command, write_file }
import /src/samples { house_text }
import ./machine { expect_cleaned, refused, run_saving_nothing, with_tool }

test "a mistake names its file and place, and nothing is written" with scenarios {
  with_tool(() => {
    write_file("bad", "a\nb</size>")
    expect run_command("-s house bad -o out") == refused(1, "bad:2:2: no <size> is open here")
    expect run_command("-s bad ad -o out") == refused(1, "bad:1: expected NAME = VALUE")
    expect read_file("out") is none
  })
}

test "a comment after a font's name is refused, with its place" with scenarios {
  with_tool(() => {
    why = "isn't a font: a name can't have # as a word on its own"
    write_file("noted", house_text().replace("Garamond", "Garamond  # body face"))
    expect run_saving_nothing("-s noted ad --adopt new")
      == refused(1, "noted:8: \"Garamond  # body face\" {why}")
    write_file("ad", "Peaches\n<font Didot # display>Sale</font>\n")
    expect run_command("-s house ad") == refused(1, "ad:2:1: \"Didot # display\" {why}")
  })
}

test "a font's name can have # in a word" with scenarios {
  expect_cleaned(
    "<para Subhead><size 13.9>Fresh</size>\n<para Body>Ripe <font Caslon #540>peaches</font>\n",
    "<para Subhead>Fresh\n<para Body>Ripe <char Script>peaches</char>\n",
    "Overrides: 2 before, 0 after.",
    options: "--snap 13.9 --snap colors",
    more_styles: "[character Script]\nfont = Caslon #540\n",
  )
}

test "a file that can't be read or written is reported" with scenarios {
  with_tool(() => {
    write_file("latin1", [0xE9])
    expect run_command("-s house x") == refused(2, "x: no such file or folder")
    expect run_command("-s house latin1").exit_code == 2
    expect run_saving_nothing("-s house ad -o missing/out")
      == refused(3, "can't write the cleaned copy: missing/out: no such file or folder")
  })
}

test "one bad input saves nothing, not even the folder" with scenarios {
  with_tool(() => {
    write_file("open", "Fine.\n<size 7>Small\n")
    write_file("close", "print</size>\n")
    (inputs, refusal) = each(
      ("-s house ad open close", refused(1, "open:2:1: this tag is never closed")),
      ("-s open ad flyer", refused(1, "open:1: expected NAME = VALUE")),
      ("-s house ad x", refused(2, "x: no such file or folder")),
      ("-s house ad .", refused(2, ".: it's a folder")),
    )
    expect run_saving_nothing("{inputs} --out-dir clean {each("", "--adopt new")}") == refusal
  })
}

test "a circle of styles is refused, at the first of them" with scenarios {
  with_tool(() => {
    circle = "\n[character Sale]\nbased on = Deal\n\n[character Deal]\nbased on = Sale\n"
    write_file("house", house_text() + circle)
    expect run_saving_nothing("-s house ad -o out")
      == refused(1, "house:31: \"Sale\" is based on a circle of styles")
  })
}

test "when several things are wrong, the complaints have a fixed order" with scenarios {
  with_tool(() => {
    write_file("ads/ad", "Plums\n")
    write_file("bad", "</size>")
    unreadable = "missing: no such file or folder"
    (arguments, message) = each(
      ("-s missing ad flyer", "several copies need --out-dir"),
      ("-s missing ad ads/ad --out-dir clean", unreadable),
      ("-s missing ad -o missing", unreadable),
      ("-s house missing -o house --adopt house", "--adopt and --out would be one file"),
      ("-s house missing -o house", "--out would overwrite an input"),
      ("-s house ad -o house --adopt ad", "--out would overwrite an input"),
      ("-s house missing ads/ad --out-dir ads", unreadable),
      ("-s house missing -o missing", unreadable),
      ("-s house ads/ad missing --out-dir ads", "ads/ad (from ads/ad) would overwrite an input"),
      ("-s bad ad -o ad", "--out would overwrite an input"),
    )
    expect run_saving_nothing(arguments) == refused(2, message)
  })
}
