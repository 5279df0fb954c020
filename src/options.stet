// What the command line asks for.
import cli
import ./family { Family }
import ./follower
import ./report
import ./run { Run }
import ./scope { Scope }
import ./stretch { Stretch }
import ./timeline
import ./tracks

pub data Options {
  every: Pace?,  // how often to sample (50ms by default)
  // whether to wait for processes that outlive the command (leave by default)
  orphans: follower.Orphans?,
  timeline: tracks.Grouping = :programs,  // what the timeline has a row for
  rows: Rows = 25,  // the most rows to show in each part of the report
  width: timeline.Width?,  // the timeline's width, if not the terminal's
  out: cli.File?,  // where to save the report, in place of printing it
  save: cli.File?,  // where to keep the run
  load: cli.File?,  // a saved run to report on, in place of a command
  from: Offset?,  // with --load, where to begin, counted from the run's start
  to: Offset?,  // with --load, where to stop
  // This is text, so that whatever was typed can be named if it's refused.
  under: Text?,  // with --load, the process to show, with all that it started
}
  where if load is not none { save is none and every is none and orphans is none },
    "--load doesn't go with --save, --every or --orphans",
    load is not none or (from is none and to is none), "--from and --to need --load",
    load is not none or under is none, "--under needs --load",
    if to is some(end) { (from else 0s) < end }, "the stretch has to begin before --to"

// Runs a command, or loads a saved run, and reports where its processor time went.
pub data CommandLine { options: Options, command: cli.Setting, arguments: cli.Rest }
  where options.load is none, "--load takes the place of a command"

pub type Rows = Int where it >= 1
pub type Offset = Duration where it >= 0s, "can't be negative"
pub type Pace = Duration where it > 0s, "has to be more than zero"

pub Options is cli.Cli {
  every as "--every TIME",
  orphans as "--orphans",
  timeline as "--timeline",
  out as "-o --out FILE",
  save as "--save FILE",
  load as "--load FILE",
  from as "--from TIME",
  to as "--to TIME",
  under as "--under NUMBER"
}

pub CommandLine is cli.Cli { command as "COMMAND", arguments as "ARGUMENT" }

// For options that turn out to be wrong once they've been read.
pub fn refusal(why: LogLine) -> cli.Error { cli.invalid("accountant", why) }

const default_pace = 50ms

pub fn Options.pace(self) -> Duration { @every else default_pace }

const default_width: timeline.Width = 100

fn terminal_width() -> timeline.Width {
  :ok(columns, _) = Terminal.size(:error) else return default_width
  timeline.Width.of(columns) else default_width
}

pub fn Options.look(self) -> report.Look {
  report.Look { grouping: @timeline, rows: @rows, width: @width else terminal_width() }
}

// Fails with a refusal if the run has no such stretch or process.
pub fn Options.scope(self, run: Run) -> Scope {
  Scope { stretch: @stretch(run.books.sampled_at), family: @family(run) }
}

fn Options.stretch(self, end: Duration) -> Stretch? {
  if @from is none and @to is none { return none }
  chosen = Stretch.between(@from else 0s, @to else end, end)
  if chosen is none {
    fail refusal("the stretch has to begin before the run's end, at {end}")
  }

  chosen
}

fn Options.family(self, run: Run) -> Family? {
  number = try @under
  pid = number.to_int() else fail refusal("--under {number} isn't a process number")
  family.of(run.books.accounts(), pid) catch e {
    if e.holders == 0 {
      fail refusal("no process of the run was seen with the number {number}")
    }

    fail refusal("the number {number} was reused, by {e.holders} different processes of the run")
  }
}
