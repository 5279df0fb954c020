# Notes

## Open questions
- "The builder picks the sampling pace, the timeline's look and how to follow orphans" could mean
  whoever writes this program or whoever runs the build. Each has a default, and an option.

## Rules that must always hold
1. No second of work is counted twice as it rolls up through the generations, even when a child
   exits halfway through a sample.
2. Unseen work is charged only to a parent whose own total of child time shows it.
3. An estimate is always marked as one, and is never mixed into what was seen.
4. The report adds up to the usage reported at exit, and any remainder is shown as unexplained.
5. A reused process number never merges two different processes.
6. My build runs as it would have without this program, and I get its exit code.

## Other rules
- Work is found through the command's descendants only. A server that was running before, such as a
  compiler cache's, isn't counted. Nor is a child that the accountant had before the run.
- The kernel counts in hundredths of a second. What a child does short of a whole one is part of its
  parent's estimate, even if the child was seen.
- An orphan stays under the parent that it was first seen with. One that was first seen as an orphan
  is marked "(orphan)", and is charged to no parent. Orphans are never killed.
- Seen time that reaches no ancestor's total, as when a parent ignores SIGCHLD, is shown as "never
  waited for". If an ancestor's total grows in the same interval, the time is taken to be in there.
  So an estimate may be too low, rather than count it twice. Unseen children of such a parent leave
  no evidence at all.
- A process is listed under the last program that it was seen to run, and a script under its own name.
  A child that's only glimpsed just after its fork has its parent's name.
- On the timeline, a process joins the row of an ancestor that runs the same program. An estimate is
  drawn when the parent's total grew, which is when its children were waited for.
- A program is called out if its brief children did at least 5% of all the work, and at least 0.1s.
- A sample is followed by a rest that's at least as long, and at least 1ms, whatever `--every` says.
- If a reading can't be taken, as at the limit on open files, the build goes on and the report says so.
- SIGTERM and SIGHUP are passed on to the command. SIGINT and SIGQUIT aren't, since the terminal sends
  them to it. The report follows once the command ends, and any of the four ends `--orphans wait`.
  If the accountant itself is killed, so is the command.
- A script with no `#!` line isn't run. Pass it to `sh`.
- A report that can't be saved is printed instead. The exit code is then 125, unless the command failed.
