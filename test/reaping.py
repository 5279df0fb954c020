#!/usr/bin/env python3
# However an orphan ends, and at any pace, it's soon gone, and its work is counted once.
import os, re, subprocess, sys

# It makes orphans that each work for 0.05s, and prints how long each stays after its exit.
BUILD = """
import os, signal, sys, time
if "late" in sys.argv and os.fork(): sys.exit()

def stay_of(kind):
    reader, writer = os.pipe()
    if not os.fork():
        if not os.fork():
            if kind == "daemon": os.setsid()
            while sum(os.times()[:2]) < 0.05: pass
            os.write(writer, b"%d" % os.getpid())
            if kind == "killed": time.sleep(20)
        elif kind == "zombie":
            os.waitid(os.P_ALL, 0, os.WEXITED | os.WNOWAIT)
        os._exit(0)
    os.close(writer)
    os.wait()
    pid = int(os.read(reader, 20))
    if kind == "killed": os.kill(pid, signal.SIGKILL)
    os.read(reader, 1)
    exited = time.monotonic()
    while os.path.exists(f"/proc/{pid}") and time.monotonic() < exited + 2: time.sleep(0.005)
    return time.monotonic() - exited

for kind in ["plain", "killed", "daemon", "zombie"]: print(stay_of(kind))
"""

def hundredths(label, report):
    return int(re.search(rf"^{label} +~?(-?\d+\.\d\d)s", report, re.M)[1].replace(".", ""))

for pace in ["1ms", "50ms", "700ms", "1h"]:
    # A late build goes on after the command has exited.
    for orphans, when in [("leave", "early"), ("wait", "late")]:
        ended = subprocess.run(
            [os.environ["PROGRAM"], "--every", pace, "--orphans", orphans, sys.executable, "-c", BUILD, when],
            capture_output=True, text=True, timeout=30, check=True)
        stays, report = sorted(map(float, ended.stdout.split())), ended.stderr

        # The other scripts keep the machine busy, which may hold up one of the samples.
        assert len(stays) == 4 and stays[-2] < 0.2 and stays[-1] < 1, (pace, when, stays)
        assert hundredths("Seen in samples", report) >= 20, report
        assert 0 <= hundredths("Unexplained", report) <= 4 * 6 and "Less" not in report, report
