# Reviews

## 2027-01-06, at 0a9359b
Tried on the built program: a recursive `make -j4`, live and loaded, with `--under` and stretches; extreme
option values; 34,000 processes with reused numbers; 1,500 at once at the limit on open files; orphans;
the accountant inside itself; arguments that aren't UTF-8; job control and repeated Ctrl-C; closed, full
and non-blocking output; saved runs that are cut short, doubled, linked, piped or saved four at once.

No work was counted twice, every sum that I read added up, and no saved run was lost. The bugs are all in
what the report calls things.

### Bugs, worst first
**1. After an exec, the wrong script is blamed if addresses aren't randomized,** as under `setarch -R`.

    printf 'i=0; while [ $i -lt 200000 ]; do i=$((i+1)); done\nexec sh gen.sh\n' > pre.sh
    echo 'for i in $(seq 1500); do /bin/true; done' > gen.sh
    accountant setarch -R sh pre.sh

- Right: "gen.sh spent an estimated ~1.06s", as it says without `setarch -R`. NOTES.md lists work under the
  program that was running at the sample that found it.
- Got, in 4 runs of 4: "pre.sh spent an estimated ~1.03s", with no warning. pre.sh starts no helpers, and
  gen.sh has no work. The two names here are of the same length.

**2. A command line is cut at 2,048 bytes with no mark, which can lose a script's name.** Neither README.md
nor NOTES.md gives a limit.

    I=$(for i in $(seq 60); do echo -I/home/builder/project/vendor/module$i/lib/perl5; done)
    accountant perl $I gen.pl 0.4                       # gen.pl is the one in examples.jsonl
    accountant --timeline processes sh -c "gcc -O2 $(echo $I) -c f1.c; gcc -O2 $(echo $I) -c f2.c; true"

- Right: "gen.pl spent…", as with 30 folders, since NOTES.md lists a script under its own name. And
  COMMAND LINES should say which cc1 had f1.c and which f2.c, or at least show that they were cut.
- Got: "perl spent…". With 50 such folders for gcc, both cc1 lines stop at `-I /home/builde`, with no
  source file and no mark.

**3. Different scripts and programs are added together under a name that's cut to 15 bytes.**

    for n in tables headers; do
      printf '#!/usr/bin/awk -f\nBEGIN{for(i=0;i<1e7;i++)x+=i}\n' > generate-source-$n.awk
    done; chmod +x *.awk
    accountant sh -c './generate-source-tables.awk; ./generate-source-headers.awk; true'

- Right: a row for each script, under its own name (NOTES.md).
- Got: one row, `generate-source`, with 2 processes. `awk -f generate-source-tables.awk` is listed as `awk`.
- Likewise, two programs named `генератор-таблиц` and `генератор-кода` share the row `генерат�`, though
  long ASCII names of programs are kept whole.

**4. A folder that's run with a slash at its end has no name.**

    mkdir pkg; printf 'import os\nfor i in range(600): os.system("true")\n' > pkg/__main__.py
    accountant python3 pkg/

- Right: "pkg spent an estimated…", as for `python3 pkg`.
- Got: " spent an estimated ~0.42s…", and a blank name in the timeline and BY PROGRAM. Two such folders in
  one build are added together in one blank row.

### For the owner to decide
The first five are gaps that README.md or NOTES.md names, and each happened when I tried it.
- **`--under` can't choose a process whose number was reused.** With pid_max at 32,768, a run of 34,014
  processes had each of the three early jobs that I asked for refused, even with `--to 2s`. So in a
  large build, a library's make may be impossible to choose. This is NOTES.md's open question.
- **SA_NOCLDWAIT hides work with no warning.** A pool whose 400 children did 2s in all was reported as
  0.08s, with 0.00s unexplained.
- **A parent that ignores SIGCHLD lowers another program's estimate.** A shell loop's ~1.82s fell to ~1.26s
  when the shell also ran such a pool in the background. The warning only speaks of the pool's children.
- **`--under` the command itself leaves out quick orphans.** For `sh -c '(perl cc.pl 1 &); sleep 1.3'` it
  shows 0.00s, and has the whole 1.00s "in other processes".
- **An earlier child's orphans are counted.** After `(sleep .2; perl cc.pl .5 &) & exec accountant sleep 1`,
  the build is said to have done 0.50s.
- **The command doesn't lead its process group,** which isn't among rule 6's exceptions. At an interactive
  prompt, `timeout 2 sh -c 'read x'` reads the terminal and exits with 0. Under the accountant it can't
  read, and exits with 124.
- **One late estimate sets the scale of the whole timeline.** A 0.36s run with one busy process had
  "█ and ▓ are 8 processors", so its work was drawn as ▁. The run of 1,500 had 35, on 4 cores.
- **A deep row loses its name.** At `--width 80`, a program that's 13 levels down is labeled just `…`.
