# Notes

## Open questions
- Rule 6 doesn't hold for a build that's started with signals blocked or SIGCHLD ignored. The command
  gets the defaults, because Stet's runtime overwrites both before main begins, and has no call that
  says what they were. Mending it takes a change to Stet, or a second program, not in Stet, that runs
  first. Is it worth shipping one? Meanwhile, name them inside the command, as in
  `accountant env --block-signal=USR1 --ignore-signal=CHLD make`.
- "The builder picks the sampling pace, the timeline's look and how to follow orphans" could mean
  whoever writes this program or whoever runs the build. Each has a default, and an option.

## Rules that must always hold
1. No second of work is counted twice as it rolls up through the generations, even when a child
   exits halfway through a sample.
2. Unseen work is charged only to a parent whose own total of child time shows it.
3. An estimate is always marked as one, and is never mixed into what was seen.
4. The report adds up to the usage reported at exit, and any remainder is shown as unexplained.
5. A reused process number never merges two different processes.
6. My build runs as it would have without this program, and I get its exit code.

## Other rules
- Work is found through the command's descendants only. A server that was running before, such as a
  compiler cache's, isn't counted. Nor is a child that the accountant had before the run.
- The kernel counts in hundredths of a second. What a child does short of a whole one is part of its
  parent's estimate, even if the child was seen.
- An orphan stays under the parent that it was first seen with. One that was first seen as an orphan
  is marked "(orphan)", and is charged to no parent. Orphans are never killed.
- Seen time that reaches no ancestor's total, as when a parent ignores SIGCHLD, is shown as "never
  waited for". If an ancestor's total grows in the same interval, the time is taken to be in there.
  So an estimate may be too low, rather than count it twice. Unseen children of such a parent leave
  no evidence at all.
- A process is listed under the last program that it was seen to run, and a script under its own name.
  A child that's only glimpsed just after its fork has its parent's name.
- On the timeline, a process joins the row of an ancestor that runs the same program. An estimate is
  drawn when the parent's total grew, which is when its children were waited for.
- The usage at exit is rounded down to a hundredth of a second, and the orphans' part of it is what's
  left after the command's, so that the printed rows add up.
- A program is called out if its brief children did at least 5% of all the work, and at least 0.1s.
- A sample is followed by a rest that's at least as long, and at least 1ms, whatever `--every` says.
- If a reading can't be taken, as at the limit on open files, the build goes on and the report says so.
- SIGINT, SIGQUIT, SIGTERM, SIGHUP, SIGUSR1, SIGUSR2 and SIGALRM are passed on to the command a tenth
  of a second later, unless it got them too, as it does when they're sent to the process group. A
  repeat within about 0.2s of one that went to the group counts as the same signal.
- To tell which went to the group, the accountant keeps an idle /bin/sh there, which isn't counted.
  If that can't tell, because it was killed or the signal was ignored at the start, SIGINT and SIGQUIT
  are taken to come from the terminal, and the rest are passed on.
- The report follows once the command ends, and SIGINT, SIGQUIT, SIGTERM or SIGHUP ends
  `--orphans wait`. If the accountant itself is killed, so is the command.
- If SIGPIPE or SIGXFSZ was ignored, the command is started through GNU env to keep it so. If there's
  none, or its name has a `=`, it's started through /bin/sh, which may add or drop some variables.
- A script with no `#!` line isn't run, unless it's started in one of those ways. Pass it to `sh`.
- A report that can't be saved is printed instead. The exit code is then 125, unless the command failed.
