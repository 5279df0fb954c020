# Notes

## Rules that must always hold
1. No second of work is counted twice as it rolls up through the generations, even when a child
   exits halfway through a sample.
2. Unseen work is charged only to a parent whose own total of child time shows it.
3. In every report, however it's narrowed, an estimate is marked as one, and is never mixed into what
   was seen.
4. Every report, however it's narrowed, adds up to the usage reported at exit, and any remainder is
   shown as unexplained.
5. A reused process number never merges two different processes.
6. My build runs as it would have without this program, at any pace, and I get its exit code. These are
   the exceptions:
   - It doesn't inherit blocked signals, an ignored SIGCHLD or ambient capabilities.
   - A signal that's sent to both the accountant and the command by number, as `pkill -f` does, reaches
     the command twice.
   - A signal that the command sends to its parent comes back to it.
   - The command doesn't lead its process group.
   - Whatever kills the accountant kills the command.
   - I get 125 in place of 0 if the report or the saved run is lost.
7. When a sample shows a parent throwing its children's time away, the report names it. That warning
   never changes a figure.
8. A loaded run gives, byte for byte, the report that the live run would have given with the same
   options. Runs saved earlier still load, with the names and command lines that they hold.
9. However I cut a run into stretches, each program's seen work and each of its two estimates add up
   exactly to the whole run's.
10. The accountant leaves no file written but those that I name.

## Other rules
These are the ones that neither SPEC.md nor README.md gives.

### Starting the command
- The command starts with no signal blocked and with SIGCHLD at its default, because Stet's runtime
  overwrites both before main begins. To keep them, name them inside the command, as in
  `accountant env --block-signal=USR1 --ignore-signal=CHLD make`. It's also Stet that clears a child's
  ambient capabilities.
- If SIGPIPE or SIGXFSZ was ignored, the command is started through GNU env to keep it so. If there's
  none, or its name has a `=`, it's started through /bin/sh, which may add or drop some variables.
- A script with no `#!` line is also started through /bin/sh. When env is used, it takes any file in
  an unknown format for such a script, so the exit code may not be 126.
- The accountant raises its own soft limit on processor time to the hard limit once the command has
  started. A SIGXCPU that someone sends it is passed on like any other.

### Signals
- A signal is passed on to the command a tenth of a second later, unless it got it too because
  it was sent to the process group. Repeats within about 0.2s may count as the same signal.
- These aren't passed on: those that stop or continue a job, SIGCHLD, SIGPIPE, SIGXFSZ and SIGURG.
- To tell which went to the group, the accountant keeps an idle /bin/sh there, which isn't counted.
  If that can't tell, because it was killed or the signal was ignored at the start, SIGINT and SIGQUIT
  are taken to come from the terminal, and the rest are passed on.
- The report follows once the command ends, and SIGINT, SIGQUIT, SIGTERM or SIGHUP ends
  `--orphans wait`, even a SIGINT that was ignored at the start, though not a SIGHUP under nohup.
- Those four give a report that's being saved to a file up to 5s to finish. While the run is being
  saved, any signal that would have been passed on is dropped.
- SIGKILL, SIGABRT and the faults such as SIGSEGV kill the accountant.

### Sampling and orphans
- Work is found through the accountant's descendants only. A server that was running before, such as
  a compiler cache's, isn't counted. Nor is a child that the accountant had before the run.
- A sample is followed by a rest that's at least as long, and at least 1ms, whatever `--every` says.
  But an orphan's exit may cut a longer rest to 0.1s. That extra sample doesn't put off the regular one.
- If a reading can't be taken, as at the limit on open files, the build goes on and the report says so.
- An orphan stays under the parent that it was first seen with. One that was first seen as an orphan
  is below no other, not even the command, and is charged to no parent. It's marked "(orphan)", even if
  `--under` chooses it.
- Orphans are never killed. One that exits after the run's last sample stays until the accountant has
  given its report and exited.

### Counting
- What a child does short of a whole hundredth of a second is part of its parent's estimate, even if
  the child was seen.
- Seen time that reaches no ancestor's total, as when a parent ignores SIGCHLD, is shown as "never
  waited for". If an ancestor's total grows in the same interval, the time is taken to be in there.
  So an estimate may be too low, rather than count it twice.
- The usage at exit is rounded down to a hundredth of a second, and the orphans' part of it is what's
  left after the command's, so that the printed rows add up.

### Names and command lines
- Work is listed under the program that the process was running at the sample that found it. So after
  an exec, up to one interval's work goes to the new program, and the process is counted under both.
  One that only changes its name is listed under the last.
- A child that's only glimpsed just after its fork has its parent's name.
- A long option of an interpreter that src/naming.stet doesn't list is taken to have no value in the
  next word.
- An unknown script has its interpreter's name as the kernel gives it, as in "python3.12 (unknown script)".
  One that's caught in its exec gets its own name, for all of its work, once a sample sees its arguments.
- A process is listed with the command line of the program that its row names, as it was last seen.
  One that's only caught in the middle of an exec may have none.
- A command line's size is that of its own bytes, with a space between arguments, before any that aren't
  UTF-8 are replaced. A saved run only keeps the two ends of a long one.

### The report
- A warning about SIGCHLD needs the ignoring and a child in the same sample, and an adopted orphan is
  a child. It has the name that the process's work at that sample is listed under. The warnings come
  directly below the first line and any missed readings, one for each program, in byte order of name,
  whatever `--rows` says.
- On the timeline, a process joins the row of an ancestor that runs the same program, and a program
  that it turns into is drawn below the one before. An estimate is drawn when the parent's total grew,
  which is when its children were waited for.
- The timeline keeps the rows with the most work, seen and estimated together. A program's row counts
  the work of the rows below it too.
- A program is called out if its brief children did at least 5% of all the work, and at least 0.1s.
- Programs with the same work are listed in the order that they were first found, even in a stretch.
- Without `--width`, a report is as wide as standard error's terminal, whether it's live or loaded.

### Files and streams
- A report that can't be saved is printed instead, to standard error. With `--load`, a report that's
  lost or can't be saved always gives 125.
- A standard error that's closed, or is a terminal that has hung up, counts as one that can't be written.
- `--save` refuses, before the command runs, a FILE that's a folder, a pipe or a device other
  than /dev/null, or that the user may not write. A link is followed, and stays a link.
- `-o` is refused if it leads to the file being saved or loaded, by any spelling or link.

### Stretches and `--under`
- A run ends at its last sample. Times are compared exactly and printed rounded down, so a `--to` that's
  copied from the first line usually stops just short of the end.
- A process ran a program in a stretch if the timeline has it alive as that program at any time there:
  from its start, or the last sample before its exec, until it was last seen running or first seen
  to have exited. It's "glimpsed" if just one sample of the whole run saw it.
- A row that's only shown for the sake of one below it counts toward `--rows`. If the two don't both
  fit, neither is shown, and nor is any row with less work.
- Work that a stretch's first sample found is all in the totals. It's drawn at the rate that it has in
  the whole run's timeline, so the picture leaves off what falls before the stretch.
- An axis with no room for a round time is marked with the stretch's start.
- `--under` goes by the whole run. So a stretch changes neither who is below the process nor the program
  that it's named by, and a reused number is refused even if the stretch has just one of its holders.
  If none of the chosen processes ran in the stretch, the report just has its opening lines and THE SUM.
- With both `--under` and a stretch, "other processes" are the rest of the stretch, and "other times"
  still have every process's work.
