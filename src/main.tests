// These load saved runs on a simulated machine. The scripts in test/ run real commands.
import server/scenarios { CommandResult, read_file, read_file_bytes, run_command, write_file }

// This was saved by the first release that could, and later ones have to go on loading it.
const saved_run: [u8] = embed "../test/samples/build.run"
const live_report: [u8] = embed "../test/samples/live.txt"

fn with_saved_run(scene: fn()) {
  scenarios.run(main, autostart: false, () => {
    write_file("build.run", saved_run)
    scene()
  })
}

test "a failed build's report is printed or saved as it was live, with 0" with scenarios {
  with_saved_run(() => {
    expect run_command("--load build.run --width 80")
      == CommandResult { stdout: live_report.utf8_lossy() }
    expect run_command("--load build.run --width 80 -o out") == CommandResult {}
    expect read_file("out") == live_report.utf8_lossy()
    expect run_command("--load build.run --timeline processes --rows 1").stdout
      .contains(" gen.pl  perl gen.pl 0.6\n\nBY PROGRAM")
  })
}

test "a loaded report that can't be saved is printed instead" with scenarios {
  with_saved_run(() => {
    outcome = run_command("--load build.run -o missing/out")
    expect outcome.exit_code == 125 and outcome.stderr.contains("Reported at exit")
  })
}

test "a file that can't be loaded gives its name, the reason and no report" with scenarios {
  with_saved_run(() => {
    expect run_command("--load missing") == CommandResult {
      exit_code: 125,
      stderr: "accountant: \"missing\": no such file or folder\n",
    }

    for contents in [live_report, saved_run[..0], saved_run[..saved_run.size - 1]] {
      write_file("other", contents)
      expect run_command("--load other -o out")
        == CommandResult { exit_code: 125, stderr: "accountant: other: not a saved run\n" }
      expect read_file("out") is none
    }
  })
}

fn expect_refused(arguments: Str) {
  outcome = run_command(arguments)
  expect (outcome.exit_code, outcome.stdout) == (2, "")
  expect read_file("out") is none and read_file_bytes("build.run") == some(copy saved_run)
}

test "options that don't go with --load give 2, and nothing is written" with scenarios {
  with_saved_run(() => {
    expect_refused("-o out")
    expect_refused("--load build.run -o out make")
    expect_refused("--load build.run --save out")
    expect_refused("--load build.run -o out --every 50ms")
    expect_refused("--load build.run -o out --orphans leave")
    expect_refused("--load build.run -o build.run")
    expect_refused("--load build.run -o ./build.run")
  })
}

test "a stretch needs --load, and has to begin before its own end and the run's" with scenarios {
  with_saved_run(() => {
    expect_refused("-o out --from 0s make")
    expect_refused("--save out --to 1s make")
    expect_refused("-o out --from 0s")
    for stretch in [
      "--to 0s", "--from 2s --to 2s", "--from 2s --to 1s", "--from 1h", "--from=-1s",
    ] {
      expect_refused("--load build.run -o out {stretch}")
    }

    expect_refused("--load missing --from 2s --to 1s")
  })
}

fn second_line(stretch: Str) -> Text { run_command("--load build.run {stretch}").stdout.lines()[1] }

test "either end of a stretch may be left out, and it never goes past the run's" with scenarios {
  with_saved_run(() => {
    expect second_line("") == ""
    expect second_line("--from 0s") == "Showing 0.00s to 3.46s."
    expect second_line("--to 1500ms") == "Showing 0.00s to 1.50s."
    expect second_line("--from 2s --to 1h") == "Showing 2.00s to 3.46s."
  })
}
