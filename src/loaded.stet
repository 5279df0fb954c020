// accountant [OPTIONS] --load FILE
import io
import ./exit_codes { own_failure }
import ./options { Options, refusal }
import ./output
import ./report
import ./run_file

// Reports on a saved run. Returns the exit code.
pub fn report_loaded(path: Path, options: Options) -> u8 {
  // Loading a run runs nothing.
  claim never uses programs

  if options.out is some(out) and output.is_same_place(out.path(), path) {
    fail refusal("-o names the file that's being loaded")
  }

  loaded = run_file.load(path) catch e { return io.report(own_failure, "accountant: {e}") }
  run = loaded else return io.report(own_failure, "accountant: {path}: not a saved run")
  text = report.text(run, options.look(), options.scope(run))
  if output.deliver(text, options.out?.path(), :standard_output) { 0 } else { own_failure }
}
