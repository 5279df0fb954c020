#!/usr/bin/env python3
# A build that's interrupted ends as it would have, and still gets its report.
import os, select, signal, subprocess, sys, time

# Every signal has to reach the command, but for job control and those that Stet can't catch.
# SIGALRM comes last, since it ends the listener below.
LEFT_OUT = "STOP TSTP TTIN TTOU CONT CHLD KILL ABRT TRAP ILL BUS FPE SEGV SYS PIPE XFSZ URG"
STKFLT = 16
others = signal.valid_signals() - {signal.Signals["SIG" + name] for name in LEFT_OUT.split()}
RELAYED = sorted(others - {STKFLT, signal.SIGALRM}) + [signal.SIGALRM]

def wait_until(is_so):
    deadline = time.monotonic() + 20
    while not is_so():
        assert time.monotonic() < deadline
        time.sleep(0.01)

def start_command(command, options=(), ignored=()):
    def prepare():
        for number in RELAYED:
            signal.signal(number, signal.SIG_IGN if number in ignored else signal.SIG_DFL)
    process = subprocess.Popen(
        [os.environ["PROGRAM"], *options, *command],
        stdout=subprocess.PIPE, stderr=subprocess.PIPE, text=True, start_new_session=True,
        preexec_fn=prepare)
    assert process.stdout.readline() == "ready\n"
    return process

def start(script, *options):
    return start_command(["sh", "-c", script], options)

def expect_end(process, code):
    _, report = process.communicate(timeout=20)
    assert process.returncode == code, (process.returncode, report)
    assert "Reported at exit" in report, report

# Ctrl-C goes to the whole process group.
process = start("echo ready; exec sleep 30")
os.killpg(process.pid, signal.SIGINT)
expect_end(process, -signal.SIGINT)

# The run is still saved.
process = start("echo ready; exec sleep 30", "--save", "interrupted.run")
os.killpg(process.pid, signal.SIGINT)
expect_end(process, -signal.SIGINT)
report = subprocess.check_output([os.environ["PROGRAM"], "--load", "interrupted.run"], text=True)
assert report.startswith("The command was killed by signal 2."), report

# A supervisor's SIGTERM is passed on, and the command may handle it.
process = start("trap 'exit 9' TERM; echo ready; for i in $(seq 300); do sleep 0.1; done")
process.terminate()
expect_end(process, 9)

# So is a hangup, and a command that doesn't handle it is killed by it.
process = start("echo ready; exec sleep 30")
process.send_signal(signal.SIGHUP)
expect_end(process, 128 + signal.SIGHUP)

# A container's manager stops it with SIGPWR, and the build still has its report and its exit code.
process = start(f"trap 'exit 9' {int(signal.SIGPWR)}; echo ready; for i in $(seq 300); do sleep 0.1; done")
process.send_signal(signal.SIGPWR)
expect_end(process, 9)

# A signal ends the wait for an orphan, and the command's exit code is kept.
process = start("sleep 30 > /dev/null 2>&1 & echo ready; exit 3", "--orphans", "wait")
try:
    subprocess.run(["sleep", "1"])
    assert process.poll() is None
    process.terminate()
    expect_end(process, 3)
finally:
    os.killpg(process.pid, signal.SIGKILL)

# So does one that comes while the command is still running.
process = start("trap 'exit 4' TERM; sleep 30 > /dev/null 2>&1 & echo ready; wait", "--orphans", "wait")
try:
    process.terminate()
    expect_end(process, 4)
finally:
    os.killpg(process.pid, signal.SIGKILL)

# This command prints each signal that it gets, and who sent it. It ends at the first SIGALRM that
# the accountant passes on, which comes after any other that it has passed on.
LISTENER = f"""
import os, signal, sys
wanted = {[int(number) for number in RELAYED]}
signal.pthread_sigmask(signal.SIG_BLOCK, wanted)
if "leave" in sys.argv: os.setpgid(0, 0)
print("ready", flush=True)
while got := signal.sigtimedwait(wanted, 20):
    is_relayed = got.si_pid == os.getppid()
    if is_relayed and got.si_signo == signal.SIGALRM: break
    print(got.si_signo, "relayed" if is_relayed else "direct", flush=True)
"""

def children(pid):
    return [int(child) for child in open(f"/proc/{pid}/task/{pid}/children").read().split()]

def is_watching(pid, child):
    try:
        return any(os.readlink(f"/proc/{pid}/fd/{fd}") == f"/proc/{child}/stat" for fd in os.listdir(f"/proc/{pid}/fd"))
    except FileNotFoundError:
        return False

def start_listener(*words, options=(), ignored=()):
    process = start_command([sys.executable, "-c", LISTENER, *words], options, ignored)
    process.witness, process.command = children(process.pid)
    wait_until(lambda: is_watching(process.pid, process.command))
    return process

def expect_signal(process, number, how):
    assert select.select([process.stdout], [], [], 20)[0], (number, how)
    line = process.stdout.readline()
    assert line == f"{int(number)} {how}\n", (number, how, line)

def expect_no_more(process):
    process.send_signal(signal.SIGALRM)
    rest = process.stdout.read()
    assert rest == "", rest
    expect_end(process, 0)

# Each signal reaches the command once, whether it's sent to the accountant or to the whole group.
for pace in ["1ms", "1m"]:
    for send, how in [(os.kill, "relayed"), (os.killpg, "direct")]:
        process = start_listener(options=["--every", pace])
        for number in RELAYED[:-1]:
            send(process.pid, number)
            expect_signal(process, number, how)
        expect_no_more(process)

# One that went to the group doesn't excuse a later one that didn't.
process = start_listener()
os.killpg(process.pid, signal.SIGTERM)
expect_signal(process, signal.SIGTERM, "direct")
time.sleep(1.5)
process.terminate()
expect_signal(process, signal.SIGTERM, "relayed")
expect_no_more(process)

# A command that has left the group is still sent the group's signals.
process = start_listener("leave")
os.killpg(process.pid, signal.SIGINT)
expect_signal(process, signal.SIGINT, "relayed")
expect_no_more(process)

# The witness can't hear a Ctrl-C that was ignored at the start, but it isn't sent twice.
process = start_listener(ignored=[signal.SIGINT])
os.killpg(process.pid, signal.SIGINT)
expect_signal(process, signal.SIGINT, "direct")
expect_no_more(process)

# If the witness is killed, SIGTERM is still passed on, and Ctrl-C still isn't.
process = start_listener()
os.kill(process.witness, signal.SIGKILL)
os.killpg(process.pid, signal.SIGINT)
expect_signal(process, signal.SIGINT, "direct")
process.terminate()
expect_signal(process, signal.SIGTERM, "relayed")
expect_no_more(process)

def has_ended(pid):
    try:
        return open(f"/proc/{pid}/stat").read().rsplit(")", 1)[1].split()[0] == "Z"
    except (FileNotFoundError, ProcessLookupError):
        return True

# If the accountant is killed, neither is left behind.
process = start_listener()
process.kill()
wait_until(lambda: has_ended(process.witness) and has_ended(process.command))
