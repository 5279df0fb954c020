// These load saved runs on a simulated machine. The scripts in test/ run real commands.
import server/scenarios {
  CommandResult, main_host, read_file, read_file_bytes, run_command, write_file,
}
import ./ledger { Sample, Sighting }
import ./run_file
import ./samples { books_after, run_with }

// This was saved by the first release that could, and later ones have to go on loading it.
const saved_run: [u8] = embed "../test/samples/build.run"
const live_report: [u8] = embed "../test/samples/live.txt"

fn with_saved_run(scene: fn()) {
  scenarios.run(main, autostart: false, () => {
    write_file("build.run", saved_run)
    scene()
  })
}

test "a failed build's report is printed or saved as it was live, with 0" with scenarios {
  with_saved_run(() => {
    expect run_command("--load build.run --width 80")
      == CommandResult { stdout: live_report.utf8_lossy() }
    expect run_command("--load build.run --width 80 -o out") == CommandResult {}
    expect read_file("out") == live_report.utf8_lossy()
    expect run_command("--load build.run --timeline processes --rows 1").stdout
      .contains(" gen.pl  perl gen.pl 0.6\n\nBY PROGRAM")
  })
}

test "a loaded report that can't be saved is printed instead" with scenarios {
  with_saved_run(() => {
    outcome = run_command("--load build.run -o missing/out")
    expect outcome.exit_code == 125 and outcome.stderr.contains("Reported at exit")
  })
}

test "a file that can't be loaded gives its name, the reason and no report" with scenarios {
  with_saved_run(() => {
    expect run_command("--load missing") == CommandResult {
      exit_code: 125,
      stderr: "accountant: \"missing\": no such file or folder\n",
    }

    for contents in [live_report, saved_run[..0], saved_run[..saved_run.size - 1]] {
      write_file("other", contents)
      expect run_command("--load other -o out")
        == CommandResult { exit_code: 125, stderr: "accountant: other: not a saved run\n" }
      expect read_file("out") is none
    }
  })
}

fn expect_refused(arguments: Str) {
  outcome = run_command(arguments)
  expect (outcome.exit_code, outcome.stdout) == (2, "")
  expect read_file("out") is none and read_file_bytes("build.run") == some(copy saved_run)
}

test "options that don't go with --load give 2, and nothing is written" with scenarios {
  with_saved_run(() => {
    expect_refused("-o out")
    expect_refused("--load build.run -o out make")
    expect_refused("--load build.run --save out")
    expect_refused("--load build.run -o out --every 50ms")
    expect_refused("--load build.run -o out --orphans leave")
    expect_refused("--load build.run -o build.run")
    expect_refused("--load build.run -o ./build.run")
  })
}

test "a stretch needs --load, and has to begin before its own end and the run's" with scenarios {
  with_saved_run(() => {
    expect_refused("-o out --from 0s make")
    expect_refused("--save out --to 1s make")
    expect_refused("-o out --from 0s")
    for stretch in [
      "--to 0s", "--from 2s --to 2s", "--from 2s --to 1s", "--from 1h", "--from=-1s",
    ] {
      expect_refused("--load build.run -o out {stretch}")
    }

    expect_refused("--load missing --from 2s --to 1s")
  })
}

fn second_line(stretch: Str) -> Text { run_command("--load build.run {stretch}").stdout.lines()[1] }

test "either end of a stretch may be left out, and it never goes past the run's" with scenarios {
  with_saved_run(() => {
    expect second_line("") == ""
    expect second_line("--from 0s") == "Showing 0.00s to 3.46s."
    expect second_line("--to 1500ms") == "Showing 0.00s to 1.50s."
    expect second_line("--from 2s --to 1h") == "Showing 2.00s to 3.46s."
  })
}

test "--under narrows a run that an earlier release saved, and so does a stretch" with scenarios {
  with_saved_run(() => {
    expect second_line("--under 23302") == "Showing 23302 gen.pl and all below it."
    report = run_command("--load build.run --under 23302 --from 2s").stdout
    expect report.lines()[1..3]
      == ["Showing 2.00s to 3.46s.", "Showing 23302 gen.pl and all below it."]
    expect report.ends_with("""
      THE SUM
      Seen in samples                0.04s    6%
      Estimated                     ~0.58s  ~94%
      Seen in other processes        0.00s
      Estimated in other processes  ~0.03s
      Seen at other times            0.29s
      Estimated at other times      ~0.01s
      Unexplained                    0.01s
      Reported at exit               0.96s

      """)
  })
}

fn expect_refused_for(why: Str, arguments: Str) {
  expect_refused(arguments)
  expect run_command(arguments).stderr == "accountant: {why} (see --help)\n"
}

test "--under needs --load, and a number that a process had" with scenarios {
  with_saved_run(() => {
    expect_refused_for("--under needs --load", "--under 1 echo built")
    expect_refused_for("--under needs --load", "--under 1 -o out")
    for number in ["99999999", "2330", "0", "-1"] {
      expect_refused_for(
        "no process of the run was seen with the number {number}",
        "--load build.run -o out --under {number}",
      )
    }

    for word in ["gen.pl", "99999999999999999999"] {
      expect_refused_for(
        "--under {word} isn't a process number",
        "--load build.run -o out --under {word}",
      )
    }
  })
}

test "--under refuses a reused number, even in a stretch that has one holder" with scenarios {
  (make, child) = (Sighting { pid: 5, parent_pid: 1 }, Sighting { pid: 6, parent_pid: 5 })
  books = books_after([
    Sample { at: 1s, newcomers: [make, child] },
    Sample { at: 3s, known: [make, none], newcomers: [Sighting { ..child, started: 2s }] },
  ])

  with_saved_run(() => {
    main_host().run_function(() => { run_file.save("reused.run", run_with(books)) })

    expect_refused_for(
      "the number 6 was reused, by 2 different processes of the run",
      "--load reused.run -o out --under 6 {each("", "--from 2s")}",
    )
  })
}
