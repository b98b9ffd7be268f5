// The options, and how they may be combined.
import server/scenarios { run_command, write_file }
import /src/samples { house_text }
import ./machine { expect_cleaned, refused, run_saving_nothing, with_tool }

test "--suggest-at sets how often is often enough, and a near match gets a warning" with scenarios {
  with_tool(() => {
    expect not run_command("-s house flyer --suggest-at 4").stderr.contains("[paragraph")
    expect run_command("-s house flyer --suggest-at 1").stderr.contains("""
      # For 1 paragraph (line 2).
      # Its size is a near match, which you may want to snap instead.
      [paragraph Subhead 13.9pt]
      """)
  })
}

test "the tolerances decide what's reported, and not what's written" with scenarios {
  with_tool(() => {
    usual = run_command("-s house flyer")
    expect usual.stderr.contains("size 13.9 is near") and usual.stderr.contains("#C9112E is near")
    strict = run_command("-s house flyer --size-within 0.05 --color-within 0")
    expect not strict.stderr.contains("near") and strict.stdout == usual.stdout
    expect run_command("-s house flyer --size-within -1").exit_code == 2
    expect run_command("-s house flyer --color-within 101").exit_code == 2
  })
}

test "--snap takes a kind or a value, and may be repeated" with scenarios {
  with_tool(() => {
    everything = run_command("-s house flyer --snap all")
    expect everything.stdout.contains("<para Subhead>This weekend only\n")
    expect everything.stdout.contains("<char Price>$4</char>")
    expect run_command("-s house flyer --snap sizes --snap '#c9112e'") == everything
    expect run_command("-s house flyer --snap 13.9 --snap colors") == everything
    expect run_command("-s house flyer --snap fonts").exit_code == 2
  })
}

test "no other option with a value may be repeated, in either spelling" with scenarios {
  with_tool(() => {
    write_file("other", house_text())
    (arguments, name) = each(
      ("-s other -o house", "--styles"),
      ("--styles other -o house", "--styles"),
      ("-shouse", "--styles"),
      ("-o out --out=out", "--out"),
      ("--out out -o saved", "--out"),
      ("--out-dir clean --out-dir clean", "--out-dir"),
      ("--adopt new --adopt newer", "--adopt"),
      ("--size-within 0.5 --size-within 0.5", "--size-within"),
      ("--color-within 1 --color-within 2", "--color-within"),
      ("--suggest-at 3 --suggest-at 3", "--suggest-at"),
    )
    result = run_saving_nothing("-s house ad {arguments}")
    expect result.exit_code == 2 and result.stdout == ""
    expect result.stderr.contains(" {name} was given twice")
  })
}

test "several copies need --out-dir, which can't go with --out" with scenarios {
  with_tool(() => {
    expect run_saving_nothing("-s house ad flyer {each("", "-o out")}")
      == refused(2, "several copies need --out-dir")
    expect run_saving_nothing("-s house {each("ad", "ad flyer")} -o out --out-dir clean")
      == refused(2, "--out can't go with --out-dir")
    expect run_saving_nothing("-s house --out-dir clean").exit_code == 2
  })
}

test "with a wider --size-within, a size between two house sizes still stays" with scenarios {
  expect_cleaned(
    "Save <size 12>more</size> on <size 11>figs</size>.\n",
    "<para Body>Save <size 12>more</size> on figs.\n",
    """
      Not changed: size 12 is equally near 10 and 14 (line 1).
      Changed: size 11 is now 10 (line 1).
      """,
    options: "--size-within 2 --snap sizes",
  )
}

test "--color-within includes its limit, and never takes RGB for CMYK" with scenarios {
  gray = "<color cmyk(0, 0, 0, 94.9)>gray</color>"
  expect_cleaned(
    "<color cmyk(0, 0, 0, 95)>Soft</color> {gray} <color #000>black</color>\n",
    "<para Body>Soft {gray} <color #000000>black</color>\n",
    "Overrides: 3 before, 2 after.\nChanged: color cmyk(0, 0, 0, 95) is now Ink (line 1).",
    options: "--color-within 5 --snap colors",
  )
}

test "a style that --suggest-at 2 suggests doesn't take a house style's name" with scenarios {
  ad = "Figs <size 18>$5</size>, plums <size 18>$3</size>\n"
  expect_cleaned(
    ad,
    "<para Body>{ad}",
    "# For 2 stretches (line 1).\n[character 18pt (2)]\nsize = 18",
    options: "--suggest-at 2",
    more_styles: "[character 18pt]\nsize = 17\n",
  )
}
