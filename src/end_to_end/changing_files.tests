// Another program changes the files during a run.
import file_details
import io
import sim
import system
import server/scenarios { CommandResult, main_host, read_file, run_command, write_file }
import /src/samples { house_text }
import ./machine { ad_report, cleaned_ad, on_disk, with_tool }

// Acts as another program on the same machine.
fn meanwhile(change: fn() fails io.Error) {
  main_host().run_function(() => change() catch e { panic("{e}") })
}

// Runs the command again and again, with the change made before each of its file operations in
// turn.
fn at_each_moment(
  arguments: Str,
  change: concurrent fn() fails io.Error,
  check: fn(CommandResult),
) {
  var moment = 1
  loop {
    (result, changed) =
      sim.pause_at_file_operation(moment, 1m, () => run_command(arguments), _ => meanwhile(change))
    if changed is none { break }
    check(result)
    moment += 1
  }

  expect moment > 1
}

// Renames a new file over the old one, as most editors do.
fn save_anew(name: Str) {
  path = system.any_path(name)
  io.save(path, io.read(path))
}

fn with_ads(scene: fn()) {
  with_tool(() => {
    write_file("ads/sale", "Old\n")
    meanwhile(() => {
      file_details.make_symlink("ads", "to-ads")
      file_details.make_symlink("ads/sale", "sale")
    })

    scene()
  })
}

fn is_refusal(result: CommandResult) -> Bool {
  result.exit_code == 2 and result.stderr.ends_with("would overwrite an input\n")
}

test "whenever an input is saved anew, a run that would overwrite it is refused" with scenarios {
  (arguments, input) = each(
    ("ad -o ad", "ad"),
    ("ad -o AD", "ad"),
    ("ad --adopt house", "house"),
    ("ad --out-dir clean --adopt clean/../house", "house"),
    ("ad ads/sale --out-dir ads", "ads/sale"),
    ("ad ads/sale --out-dir ADS", "ads/sale"),
    ("ad ads/sale --out-dir to-ads", "ads/sale"),
    ("ad sale --out-dir ads", "ads/sale"),
    ("ads/sale -o sale", "ads/sale"),
  )
  with_ads(() => {
    main_host().edit_disk(disk => { disk.ignores_case = true })
    before = on_disk()
    at_each_moment(
      "-s house {arguments}",
      () => save_anew(input),
      result => { expect is_refusal(result) and on_disk() == before },
    )
  })
}

test "whenever a link appears before the last input is read, it's caught" with scenarios {
  (options, target, link) = each(
    ("--out-dir clean", "ads", "clean"),
    ("-o out", "ads/sale", "out"),
    ("--adopt new", "house", "new"),
  )
  with_ads(
    () => at_each_moment(
      "-s house ads/sale {options}",
      () => {
        // The new text shows whether the ad had been read by now. If the run has made its output
        // already, it's too late for a link.
        if not io.exists("./{link}") {
          io.save("ads/sale", "New\n")
          file_details.make_symlink(system.any_path(target), "./{link}")
        }
      },
      result => {
        is_untouched = read_file("ads/sale") == "New\n" and read_file("house") == house_text()
        if is_refusal(result) { expect is_untouched }
        expect result.stdout != "<para Body>New\n" and read_file("ads/sale") != "<para Body>New\n"

        meanwhile(() => io.remove_tree("./{link}"))
        write_file("ads/sale", "Old\n")
        write_file("house", house_text())
      },
    )
  )
}

// Each new file may get the inode number that the one before it gave up.
test "whenever inputs and old outputs are saved anew, a valid run succeeds" with scenarios {
  names = each("clean/ad ad new house", "house new ad clean/ad", "new clean/ad")
  with_tool(() => {
    command = "-s house ad --out-dir clean --adopt new"
    expect run_command(command).exit_code == 0
    at_each_moment(
      command,
      () => for name in names.words() { save_anew(name) },
      result => {
        expect result == CommandResult { stderr: ad_report }
        expect read_file("clean/ad") == cleaned_ad and read_file("new") == house_text()
        write_file("clean/ad", "old")
        write_file("new", "old")
      },
    )
  })
}

// Some editors start a save in this way.
test "whenever an old output is removed, a valid run succeeds" with scenarios {
  with_tool(() => {
    write_file("clean/ad", "old")
    at_each_moment(
      "-s house ad {each("--out-dir clean", "-o clean/ad")}",
      () => io.remove("clean/ad"),
      result => {
        expect result == CommandResult { stderr: ad_report }
        write_file("clean/ad", "old")
      },
    )
  })
}
