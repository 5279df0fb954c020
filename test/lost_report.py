#!/usr/bin/env python3
# A report that can't be written to standard error is a failure, unless its reader has had enough.
import os, resource, subprocess, time

PROGRAM = os.environ["PROGRAM"]

def send_to(path, flags=os.O_WRONLY | os.O_CREAT):
    os.dup2(os.open(path, flags), 2)

def full_disk(): send_to("/dev/full")
def not_for_writing(): send_to("/dev/null", os.O_RDONLY)
def thrown_away(): send_to("/dev/null")

def room_for_a_part():
    resource.setrlimit(resource.RLIMIT_FSIZE, (10_000, 10_000))
    send_to("log")
    os.lseek(2, 9_990, os.SEEK_SET)

def closed_terminal():
    master, terminal = os.openpty()
    os.dup2(terminal, 2)
    os.close(master)

def reader_gone():
    reader, writer = os.pipe()
    os.dup2(writer, 2)
    os.close(reader)

for prepare in [full_disk, not_for_writing, room_for_a_part, closed_terminal, thrown_away, reader_gone]:
    for code in [0, 3]:
        ended = subprocess.run([PROGRAM, "--save", "build.run", "sh", "-c", f"exit {code}"], preexec_fn=prepare, timeout=20)
        expected = code if code != 0 or prepare in [thrown_away, reader_gone] else 125
        assert ended.returncode == expected, (prepare.__name__, code, ended.returncode)
        report = subprocess.check_output([PROGRAM, "--load", "build.run"], text=True)
        assert report.startswith(f"The command exited with {code}."), report
        os.remove("build.run")

# A build may leave a pipe full and non-blocking. A slow reader still gets the whole report.
reader, writer = os.pipe()
os.set_blocking(writer, False)
os.write(writer, bytes(1 << 20))
process = subprocess.Popen([PROGRAM, "true"], stderr=writer)
os.close(writer)
time.sleep(0.5)
assert b"Reported at exit" in open(reader, "rb").read() and process.wait() == 0
