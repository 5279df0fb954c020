#!/usr/bin/env python3
# A build that's interrupted ends as it would have, and still gets its report.
import os, signal, subprocess

def start(script, *options):
    process = subprocess.Popen(
        [os.environ["PROGRAM"], *options, "sh", "-c", script],
        stdout=subprocess.PIPE, stderr=subprocess.PIPE, text=True, start_new_session=True,
        preexec_fn=lambda: signal.signal(signal.SIGINT, signal.SIG_DFL))
    assert process.stdout.readline() == "ready\n"
    return process

def expect_end(process, code):
    _, report = process.communicate(timeout=20)
    assert process.returncode == code, (process.returncode, report)
    assert "Reported at exit" in report, report

# Ctrl-C goes to the whole process group.
process = start("echo ready; exec sleep 30")
os.killpg(process.pid, signal.SIGINT)
expect_end(process, -signal.SIGINT)

# A supervisor's SIGTERM is passed on, and the command may handle it.
process = start("trap 'exit 9' TERM; echo ready; for i in $(seq 300); do sleep 0.1; done")
process.terminate()
expect_end(process, 9)

# A signal ends the wait for an orphan, and the command's exit code is kept.
process = start("sleep 30 > /dev/null 2>&1 & echo ready; exit 3", "--orphans", "wait")
try:
    subprocess.run(["sleep", "1"])
    assert process.poll() is None
    process.terminate()
    expect_end(process, 3)
finally:
    os.killpg(process.pid, signal.SIGKILL)
