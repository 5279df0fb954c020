// A run of 100,000 processes loads in seconds, whatever the options, and stopping it leaves no
// draft.
import exec
import io
import tasks
import /src/ledger { Ledger, Sample, Sighting }
import /src/rollup { Times }
import /src/run_file
import /src/run { Run }

// A test suite runs for over an hour. Each test is a program of its own, and is in ten samples.
fn large_run() -> Run {
  var books = Ledger.new(), make = Sighting { pid: 2, parent_pid: 1, program: "make" }
  books.record(Sample { at: 0s, newcomers: [make] })
  for number in 1..100_000 {
    var known = List<Sighting?>()
    for account in books.open[1..] {
      if account.seen() == 10 {
        make.times.children += 12
        known.push(none)
      } else {
        known.push(Sighting { ..account.latest, times: Times { own: account.seen() + 1 } })
      }
    }

    known.insert(0, make)
    newcomer = Sighting {
      pid: 2 + number,
      parent_pid: 2,
      program: "test{number}",
      command_line: "test{number}" + " --option".repeat(20),
      started: 50ms * (number - 1),
      times: Times { own: 1 },
    }

    books.record(Sample { at: 50ms * number, known, newcomers: [newcomer] })
  }

  Run { ending: :exited(0), books, command_usage: 0s }
}

// Only a long report takes long enough to save that a signal can come in the middle.
fn files_after_stopping(program: Setting) -> List<Text> {
  io.make_folders("stopped")
  words = "--load large.run --timeline processes --rows 100000 -o stopped/report".words()
  :started(child) =
    exec.start(exec.any_program(program, words.map(word => "{word}"))) else panic("it was just run")
  while io.list_names("stopped").is_empty() and not Exec.has_ended(child) { _ = tasks.sleep(1ms) }
  _ = Exec.signal(child, :term, false)
  _ = exec.wait_for_end(child)
  io.list_names("stopped")
}

fn main() -> u8 {
  program = Env.get("PROGRAM") else panic("stet test names the program")
  run_file.save("large.run", large_run())
  for options in [
    "",
    "--from 10m --to 1h",
    "--rows 100000",
    "--timeline processes --rows 100000",
    "--under 2 --from 10m --rows 100000",
    "--under 100001",
  ] {
    words = "--load large.run {options}".words().map(word => "{word}")
    output =
      exec.run(exec.any_program(program, words + ["-o", "report"]), timeout: 15s).output_if_ok()
    if output is none or not io.read("report").contains(" saw 100,000 processes") {
      Log.line("it wasn't loaded in time with {options}")
      return 1
    }
  }

  left = files_after_stopping(program)
  if left != ["report"] {
    Log.line("being stopped in the middle of a save left {left.join(" ")}")
    return 1
  }

  0
}
