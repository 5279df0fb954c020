# Notes

## Open questions
- "The builder picks the sampling pace, the timeline's look and how to follow orphans" could mean
  whoever writes this program or whoever runs the build. Each has a default, and an option.

## Rules that must always hold
1. No second of work is counted twice as it rolls up through the generations, even when a child
   exits halfway through a sample.
2. Unseen work is charged only to a parent whose own total of child time shows it.
3. An estimate is always marked as one, and is never mixed into what was seen.
4. The report adds up to the usage reported at exit, and any remainder is shown as unexplained.
5. A reused process number never merges two different processes.
6. My build runs as it would have without this program, and I get its exit code.
