# Reviews

## 2027-01-06, at 0a9359b
Tried on the built program: a recursive `make -j4`, live and loaded, with `--under` and stretches; extreme
option values; 34,000 processes with reused numbers; 1,500 at once at the limit on open files; orphans;
the accountant inside itself; arguments that aren't UTF-8; job control and repeated Ctrl-C; closed, full
and non-blocking output; saved runs that are cut short, doubled, linked, piped or saved four at once.

No work was counted twice, every sum that I read added up, and no saved run was lost. The bugs are all in
what the report calls things.

### Bugs, worst first
**1. After an exec, the wrong script is blamed if addresses aren't randomized,** as under `setarch -R`.

    printf 'i=0; while [ $i -lt 200000 ]; do i=$((i+1)); done\nexec sh gen.sh\n' > pre.sh
    echo 'for i in $(seq 1500); do /bin/true; done' > gen.sh
    accountant setarch -R sh pre.sh

- Right: "gen.sh spent an estimated ~1.06s", as it says without `setarch -R`. NOTES.md lists work under the
  program that was running at the sample that found it.
- Got, in 4 runs of 4: "pre.sh spent an estimated ~1.03s", with no warning. pre.sh starts no helpers, and
  gen.sh has no work. The two names here are of the same length.

**2. A command line is cut at 2,048 bytes with no mark, which can lose a script's name.** Neither README.md
nor NOTES.md gives a limit.

    I=$(for i in $(seq 60); do echo -I/home/builder/project/vendor/module$i/lib/perl5; done)
    accountant perl $I gen.pl 0.4                       # gen.pl is the one in examples.jsonl
    accountant --timeline processes sh -c "gcc -O2 $(echo $I) -c f1.c; gcc -O2 $(echo $I) -c f2.c; true"

- Right: "gen.pl spent…", as with 30 folders, since NOTES.md lists a script under its own name. And
  COMMAND LINES should say which cc1 had f1.c and which f2.c, or at least show that they were cut.
- Got: "perl spent…". With 50 such folders for gcc, both cc1 lines stop at `-I /home/builde`, with no
  source file and no mark.

**3. Different scripts and programs are added together under a name that's cut to 15 bytes.**

    for n in tables headers; do
      printf '#!/usr/bin/awk -f\nBEGIN{for(i=0;i<1e7;i++)x+=i}\n' > generate-source-$n.awk
    done; chmod +x *.awk
    accountant sh -c './generate-source-tables.awk; ./generate-source-headers.awk; true'

- Right: a row for each script, under its own name (NOTES.md).
- Got: one row, `generate-source`, with 2 processes. `awk -f generate-source-tables.awk` is listed as `awk`.
- Likewise, two programs named `генератор-таблиц` and `генератор-кода` share the row `генерат�`, though
  long ASCII names of programs are kept whole.

**4. A folder that's run with a slash at its end has no name.**

    mkdir pkg; printf 'import os\nfor i in range(600): os.system("true")\n' > pkg/__main__.py
    accountant python3 pkg/

- Right: "pkg spent an estimated…", as for `python3 pkg`.
- Got: " spent an estimated ~0.42s…", and a blank name in the timeline and BY PROGRAM. Two such folders in
  one build are added together in one blank row.

### For the owner to decide
The first five are gaps that README.md or NOTES.md names, and each happened when I tried it.
- **`--under` can't choose a process whose number was reused.** With pid_max at 32,768, a run of 34,014
  processes had each of the three early jobs that I asked for refused, even with `--to 2s`. So in a
  large build, a library's make may be impossible to choose. This is NOTES.md's open question.
- **SA_NOCLDWAIT hides work with no warning.** A pool whose 400 children did 2s in all was reported as
  0.08s, with 0.00s unexplained.
- **A parent that ignores SIGCHLD lowers another program's estimate.** A shell loop's ~1.82s fell to ~1.26s
  when the shell also ran such a pool in the background. The warning only speaks of the pool's children.
- **`--under` the command itself leaves out quick orphans.** For `sh -c '(perl cc.pl 1 &); sleep 1.3'` it
  shows 0.00s, and has the whole 1.00s "in other processes".
- **An earlier child's orphans are counted.** After `(sleep .2; perl cc.pl .5 &) & exec accountant sleep 1`,
  the build is said to have done 0.50s.
- **The command doesn't lead its process group,** which isn't among rule 6's exceptions. At an interactive
  prompt, `timeout 2 sh -c 'read x'` reads the terminal and exits with 0. Under the accountant it can't
  read, and exits with 124.
- **One late estimate sets the scale of the whole timeline.** A 0.36s run with one busy process had
  "█ and ▓ are 8 processors", so its work was drawn as ▁. The run of 1,500 had 35, on 4 cores.
- **A deep row loses its name.** At `--width 80`, a program that's 13 levels down is labeled just `…`.

## 2027-01-06, a second review, at af6dbcc
The code is the same, so I looked where the first review didn't. Tried on the built program: Go, cargo and
npm builds; strace and gdb; an exec from a second thread, and a first thread that exits early; 60 random
trees with orphans and subreapers, against each process's own clock; 45 random ways to cut a run into
stretches; 95s at `--every 1ms`; slow paces; servers that a build starts and stops; limits on processor
time, memory, stack and file size; a closed terminal; `-o` to descriptors that lead to a log; odd PATHs;
and control characters in names.

No work was counted twice, and every sum and set of stretches that I checked added up. But the first three
bugs change how the build runs, which breaks rule 6. cc.pl and gen.pl are the ones in examples.jsonl.

### Bugs, worst first
**1. The build is killed when the accountant's own sampling passes a soft limit on processor time.**

    ulimit -S -t 1                                      # the hard limit stays unlimited
    accountant sh -c 'for i in $(seq 100); do sleep 40 & done; wait'

- Right: exit 0 after 40s, as without the accountant, since no process of the build comes near the limit.
  NOTES.md excepts only a hard limit, which kills the accountant. Here it lives on.
- Got: "The command was killed by signal 24. In 20.86s…", 0.01s reported at exit, and exit 152.
  `accountant --every 1ms sleep 20` is killed in the same way.

**2. At a slow pace, a server that has exited still seems to be running, and the build fails.**

    cat > stop.sh <<'END'
    (sleep 20 & echo $! > srv.pid)
    sleep .2; kill $(cat srv.pid); sleep 3
    if kill -0 $(cat srv.pid) 2>/dev/null; then echo "server won't stop"; exit 1; fi
    END
    accountant --every 5s sh stop.sh

- Right: exit 0, as with plain `sh stop.sh` and at the default pace. Rule 6 has no exception for `--every`.
- Got, in 3 runs of 3: "server won't stop", and exit 1.

**3. A signal that's sent to both the accountant and the command, by number, reaches the command twice.**
`pkill -f sig.pl` would send it that way, since `pgrep -f` finds both.

    echo '$SIG{TERM}=sub{$n++}; select undef,undef,undef,.05 for 1..30; print "got $n\n";' > sig.pl
    accountant perl sig.pl & a=$!; sleep .4; kill $a $(pgrep -P $a -x perl); wait

- Right: "got 1". NOTES.md says that a signal is passed on to the command "unless it got it too".
- Got, in 4 runs of 4: "got 2". That matters to a tool that takes a second signal to mean "don't clean up".

**4. A script that's first seen after it has exited is listed under its interpreter.** It happens at the
default pace when a parent is slow to wait, as a Python loop around `Popen.poll` was, and with brief orphans.

    echo 'for (1..60) { fork or exec "perl", "cc.pl", 0.02; select undef, undef, undef, 0.107; wait }' > poll.pl
    accountant perl poll.pl

- Right: cc.pl has 60 processes and 1.20s, since NOTES.md lists a script under its own name. If the name
  can't be known, the report or NOTES.md should say so.
- Got, with much the same in 3 runs of 3: `perl` first, with 32 processes and 0.64s, and then cc.pl, with
  28 and 0.56s. So the script seems to cost half of what it does, with no warning.

**5. Two more kinds of script lose their names,** besides those in the first review's third bug.

    (echo '#!/usr/bin/perl -w # -*- perl -*-'; cat gen.pl) > mk.pl
    for n in tables headers; do
      printf '#!/usr/bin/env tclsh\nfor {set i 0} {$i<2000000} {incr i} {}\n' > $n.tcl
    done; chmod +x mk.pl *.tcl
    accountant sh -c './tables.tcl; ./headers.tcl; ./mk.pl .4; true'

- Right: "mk.pl spent…", and a row each for tables.tcl and headers.tcl (NOTES.md).
- Got: "perl -e spent…", though nothing was run with `-e`, and one row, `tclsh`, with 2 processes.

### For the owner to decide
The first three follow from what README.md or NOTES.md says, and each happened when I tried it.
- **Most of the work of brief orphans is in no program's row.** Of 400 orphans' 3.51s, 2.99s was
  "Unexplained", though all were seen. Shares leave that out, so their shell was called out for "~16% of all
  the work" with ~0.11s, which is 3% of the usage at exit.
- **Rounding alone can get a program called out.** In bug 4, samples saw all 60 children, yet "poll.pl spent
  an estimated ~0.32s, ~21% of all the work, on children too brief to measure".
- **A hard limit on processor time loses the build and the run.** After `ulimit -t 1`,
  `accountant --save x.run --every 1ms sleep 20` exits with 137, with no report and no file.
- **A signal that the command sends to its parent comes back to it.** `sh -c 'kill -USR1 $PPID; sleep .5'`
  tells its caller that it's ready, and exits with 0. Under the accountant it's killed, with 138, and the
  caller hears nothing.
- **`--orphans wait` runs on until the next sample.** At `--every 10s`, a build whose last orphan ended
  after 0.5s took 10.11s, and that orphan was drawn as working throughout.
- **The makes that `--under` is meant for may not be listed.** With three libraries of 12 jobs each,
  `--timeline processes` showed no make's number, since they do little themselves. `--rows 999` showed them.
