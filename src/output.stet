// Gets the report and the saved run to where they were asked for.
//
// A file is saved by way of a hidden draft, which a signal mustn't leave behind. There are two ways
// to see to that. `keep` drops signals, because the report and the command's exit code are still to
// come, and only running the build again would bring them back. `leaving_no_draft` just puts a stop
// off, because it's used before the build has begun or when nothing else is left to do.
import file_details
import io
import sockets
import unix
import ./relay
import ./run { Run }
import ./run_file

pub type Stream = standard_output | standard_error

// Saves the report, or prints it if there's no file. Returns false if it didn't get there.
pub fn deliver(report: Str, file: Path?, stream: Stream) -> Bool {
  if file is some(path) { return save_report(report, path) }

  print(report, stream) catch e {
    // A reader such as `head` has had all that it wants.
    if e.reason is :closed { return true }

    // If it's standard error that failed, there's nowhere to say so.
    if stream is :standard_output { Log.line("accountant: the report was lost: {e}") }
    return false
  }

  true
}

// On standard error, a blank line sets the report apart from the build's messages.
fn print(report: Str, stream: Stream) {
  match stream {
    :standard_output => io.write_stdout(report)
    :standard_error => if Stderr.write("\n{report}") is :failed(reason) {
      fail io.Error { path: "standard error", reason }
    }
  }
}

// A report may have taken an hour to make, so if it can't be saved, it's printed instead.
fn save_report(report: Str, path: Path) -> Bool {
  leaving_no_draft(path, () => io.save_or_print(path, add => add(report))) catch e {
    io.print_error("\n{report}\naccountant: the report wasn't saved: {e}")
    return false
  }

  true
}

// Fails if a run couldn't be saved there now.
pub fn check_can_keep(path: Path) { leaving_no_draft(path, () => run_file.check_can_save(path)) }

// Returns false if the run wasn't saved. A second Ctrl-C that's meant for the build doesn't stop
// it.
pub fn keep(run: Run, path: Path) -> Bool {
  sockets.receive_signals(relay.relayed, _ => run_file.save(path, run)) catch e {
    Log.line("accountant: the run wasn't saved: {e}")
    return false
  }

  true
}

// A request to stop waits until the draft has gone, and then ends this program. A pipe or a device
// has no draft, and might keep it waiting.
fn leaving_no_draft(path: Path, save: fn() fails io.Error) {
  found = io.stat(path) catch _ { none }
  if found is some(target) and target.kind is not :file { return save() }

  (_, received) = sockets.until_signal(relay.interruptions, 5s, () => as_cleanup(save))
  if received is some(signal) { Signals.exit_with_signal(signal) }
}

// The file needn't exist yet. A path that can't be looked up fails later, when it's used.
pub fn is_same_place(first: Path, second: Path) -> Bool {
  {
    if io.is_same_file(first, second) { return true }
    (a, b) = (file_details.resolve_link(first), file_details.resolve_link(second))
    io.is_within(a, b) and io.is_within(b, a)
  } catch _ {
    false
  }
}
