#!/usr/bin/env python3
# Whenever the accountant's own time passes a soft limit, the build gets no signal and keeps its
# limits, and the run ends in the usual way.
import os, resource, subprocess, sys, time

# It catches every signal, waits until the accountant is past the limit, and says what it has had.
BUILD = """
import os, resource, signal, sys, time
accountant, heard = os.getppid(), []
for number in signal.valid_signals() - {signal.SIGKILL, signal.SIGSTOP}:
    signal.signal(number, lambda got, _: heard.append(got))
if "leave" in sys.argv: os.setpgid(0, 0)
if "orphan" in sys.argv and os.fork(): sys.exit(3)

def seconds_used():
    fields = open(f"/proc/{accountant}/stat").read().rsplit(")", 1)[1].split()
    assert fields[0] != "Z"
    return (int(fields[11]) + int(fields[12])) / 100

while seconds_used() < 1.05: time.sleep(0.05)
time.sleep(0.5)
print(heard, resource.getrlimit(resource.RLIMIT_CPU))
sys.exit(3)
"""

def expect_undisturbed(how, hard, options):
    def prepare():
        resource.setrlimit(resource.RLIMIT_CORE, (0, 0))
        resource.setrlimit(resource.RLIMIT_CPU, (1, hard))
        # A process keeps its time through an exec, so the sampling has little left to use up.
        while time.process_time() < 0.9: pass
    ended = subprocess.run(
        [os.environ["PROGRAM"], *options, sys.executable, "-c", BUILD, how],
        preexec_fn=prepare, capture_output=True, text=True, timeout=60)
    assert (ended.returncode, ended.stdout) == (3, f"[] (1, {hard})\n"), (how, ended.stdout, ended.stderr)
    assert "Reported at exit" in ended.stderr and "left running" not in ended.stderr, ended.stderr

expect_undisturbed("stay", resource.RLIM_INFINITY, ["--every", "1ms"])
expect_undisturbed("leave", 600, ["--every", "2ms", "--save", "build.run"])
expect_undisturbed("orphan", 600, ["--every", "1ms", "--orphans", "wait"])
subprocess.run([os.environ["PROGRAM"], "--load", "build.run", "-o", "report"], check=True)
