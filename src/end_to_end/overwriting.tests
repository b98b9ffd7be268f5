// No run harms an input, or leaves an output half written.
import server/scenarios {
  check_all_or_nothing, check_concurrent, main_host, read_file, run_command, write_file,
}
import ./machine { cleaned_ad, refused, run_saving_nothing, with_tool }

test "an input is never overwritten" with scenarios {
  with_tool(() => {
    out = each("ad", "./ad", "house")
    before = (read_file("ad"), read_file("house"))
    expect run_command("-s house ad -o {out}") == refused(2, "--out would overwrite an input")
    expect (read_file("ad"), read_file("house")) == before
  })
}

test "nothing is saved if an output would be an input, or another output" with scenarios {
  with_tool(() => {
    write_file("old/ad", "Old.\n")
    write_file("old/house", "Old.\n")
    (arguments, message) = each(
      (
        "ad old/ad --out-dir clean",
        "clean/ad (from ad) and clean/ad (from old/ad) would be one file",
      ),
      ("flyer old/ad --out-dir old", "old/ad (from old/ad) would overwrite an input"),
      ("old/house --out-dir .", "./house (from old/house) would overwrite an input"),
      ("ad flyer --out-dir flyer", "--out-dir would overwrite an input"),
    )
    expect run_saving_nothing("-s house {arguments}") == refused(2, message)
  })
}

test "the new sheet can't be an input or another output" with scenarios {
  with_tool(() => {
    (arguments, message) = each(
      ("--adopt ./house", "--adopt would overwrite an input"),
      ("flyer --out-dir clean --adopt flyer", "--adopt would overwrite an input"),
      ("--out-dir clean --adopt clean/../house", "--adopt would overwrite an input"),
      ("-o new --adopt ./new", "--adopt and --out would be one file"),
      ("--out-dir clean --adopt clean", "--out-dir and --adopt would be one file"),
      ("--out-dir clean --adopt clean/ad", "--adopt and clean/ad (from ad) would be one file"),
    )
    expect run_saving_nothing("-s house ad {arguments}") == refused(2, message)
  })
}

test "on a disk that ignores case, one cleaned copy doesn't replace another" with scenarios {
  with_tool(() => {
    main_host().edit_disk(disk => { disk.ignores_case = true })
    write_file("old/AD", "Old.\n")
    command = "-s house ad old/AD --out-dir clean"
    expect run_command(command)
      == refused(3, "clean/AD (from old/AD) would overwrite an earlier output")
    expect read_file("clean/ad") == cleaned_ad
    expect run_saving_nothing(command).exit_code == 2
  })
}

test "whatever fails, the output is the old file or the new one" with scenarios {
  with_tool(() => {
    write_file("out", "last week's ad")
    check_all_or_nothing("-s house ad -o out")
  })
}

test "two runs that save to one file act as if one ran after the other" with scenarios {
  with_tool(() => check_concurrent("-s house ad -o out", "-s house flyer -o out"))
}
