// Inputs that have mistakes, and files that can't be used.
import server/scenarios { read_file, run_command, write_file }
import /src/samples { house_text }
import ./machine { expect_cleaned, refused, run_saving_nothing, with_tool }

test "a mistake names its file and place, and nothing is written" with scenarios {
  with_tool(() => {
    write_file("bad", "a\nb</size>")
    expect run_command("-s house bad -o out") == refused(1, "bad:2:2: no <size> is open here")
    expect run_command("-s bad ad -o out") == refused(1, "bad:1: expected NAME = VALUE")
    expect read_file("out") is none
  })
}

test "a comment after a font's name is refused, with its place" with scenarios {
  with_tool(() => {
    why = "isn't a font: a name can't have # as a word on its own"
    write_file("noted", house_text().replace("Garamond", "Garamond  # body face"))
    expect run_saving_nothing("-s noted ad --adopt new")
      == refused(1, "noted:8: \"Garamond  # body face\" {why}")
    write_file("ad", "Peaches\n<font Didot # display>Sale</font>\n")
    expect run_command("-s house ad") == refused(1, "ad:2:1: \"Didot # display\" {why}")
  })
}

test "a font's name can have # in a word" with scenarios {
  expect_cleaned(
    "<para Subhead><size 13.9>Fresh</size>\n<para Body>Ripe <font Caslon #540>peaches</font>\n",
    "<para Subhead>Fresh\n<para Body>Ripe <char Script>peaches</char>\n",
    "Overrides: 2 before, 0 after.",
    options: "--snap 13.9 --snap colors",
    more_styles: "[character Script]\nfont = Caslon #540\n",
  )
}

test "a file that can't be read or written is reported" with scenarios {
  with_tool(() => {
    write_file("latin1", [0xE9])
    expect run_command("-s house x") == refused(2, "x: no such file or folder")
    expect run_command("-s house latin1").exit_code == 2
    expect run_command("-s house ad -o missing/out").exit_code == 3
  })
}

test "one bad input saves nothing, not even the folder" with scenarios {
  with_tool(() => {
    write_file("open", "Fine.\n<size 7>Small\n")
    write_file("close", "print</size>\n")
    (inputs, refusal) = each(
      ("-s house ad open close", refused(1, "open:2:1: this tag is never closed")),
      ("-s open ad flyer", refused(1, "open:1: expected NAME = VALUE")),
      ("-s house ad x", refused(2, "x: no such file or folder")),
      ("-s house ad .", refused(2, ".: it's a folder")),
    )
    expect run_saving_nothing("{inputs} --out-dir clean {each("", "--adopt new")}") == refusal
  })
}
