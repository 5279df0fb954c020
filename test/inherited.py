#!/usr/bin/env python3
# The command starts out as it would have without the accountant.
import os, resource, shutil, signal, subprocess

ACCOUNTANT = [os.environ["PROGRAM"], "-o", "report"]

def run(command, ignored, path=os.environ["PATH"]):
    def prepare():
        for number in ignored: signal.signal(number, signal.SIG_IGN)
        os.umask(0o27)
        os.nice(1)
        resource.setrlimit(resource.RLIMIT_NOFILE, (200, resource.getrlimit(resource.RLIMIT_NOFILE)[1]))
    variables = {"PATH": path, "odd-name": "kept", "BYTES": b"\xff"}
    return subprocess.run(command, preexec_fn=prepare, env=variables, capture_output=True, timeout=20)

def expect_same(command, ignored):
    plain, followed = run(command, ignored), run(ACCOUNTANT + command, ignored)
    outcome = lambda ended: (ended.returncode, sorted(ended.stdout.splitlines()), ended.stderr)
    assert outcome(plain) == outcome(followed), (command, ignored, plain, followed)

# env would take this name for a variable.
shutil.copy(shutil.which("grep"), "a=b")

# An ignored SIGCHLD and blocked signals aren't kept, as rule 6 in NOTES.md allows.
can_be_ignored = signal.valid_signals() - {signal.SIGKILL, signal.SIGSTOP, signal.SIGCHLD}
for ignored in [[], [signal.SIGPIPE], [signal.SIGXFSZ], [signal.SIGHUP, signal.SIGINT], can_be_ignored]:
    for grep in ["grep", "./a=b"]:
        expect_same([grep, "-E", "^(Sig(Ign|Blk|Pnd)|ShdPnd|Umask|NoNewPrivs)", "/proc/self/status"], ignored)
    expect_same(["cat", "/proc/self/limits", "/proc/self/cmdline"], ignored)
    expect_same(["ls", "/proc/self/fd"], ignored)
    expect_same(["nice"], ignored)
    expect_same(["printf", "[%s]", "", "-x", "a b", "$0", b"\xff"], ignored)
    expect_same(["sh", "-c", "exit 7"], ignored)

    missing = run(ACCOUNTANT + ["./missing"], ignored)
    assert (missing.returncode, missing.stderr) == (127, b"accountant: ./missing: command not found\n"), missing
    assert run(ACCOUNTANT + ["/dev/null"], ignored).returncode == 126

# Where env can't ignore a signal, a shell does, and it may change the variables.
expect_same(["printenv"], [])
env_can_ignore = run(["/usr/bin/env", "--ignore-signal=PIPE", "true"], []).returncode == 0
if env_can_ignore:
    expect_same(["printenv"], [signal.SIGPIPE])

# Whatever kind of file the command is, and however it's named, it ends as it does in a shell.
KINDS = {
    "bare": (b'echo "$@"; exit 5', 0o755),
    "script": (b'#!/bin/sh\necho "$@"; exit 6', 0o755),
    "empty": (b"", 0o755),
    "foreign": (b"\x7fELF" + bytes(100), 0o755),
    "stranded": (b"#!/missing\n", 0o755),
    "plain": (b"echo ran", 0o644),
}
os.makedirs("tools/folder")
for name, (contents, mode) in KINDS.items():
    with open(f"tools/{name}", "wb") as file: file.write(contents)
    os.chmod(f"tools/{name}", mode)

for ignored in [[], [signal.SIGPIPE]]:
    for name in [*KINDS, "folder"]:
        is_program = name in KINDS and KINDS[name][1] == 0o755
        for word in [f"tools/{name}", name] if is_program else [f"tools/{name}"]:
            command, path = [word, "a b", "-x"], "tools:" + os.environ["PATH"]
            # env, which keeps SIGPIPE ignored, takes another machine's binary for a script.
            is_for_env = name == "foreign" and ignored and env_can_ignore
            starter = ["/usr/bin/env"] if is_for_env else ["sh", "-c", '"$0" "$@"']
            plain = run(starter + command, ignored, path)
            followed = run(ACCOUNTANT + command, ignored, path)
            assert (plain.returncode, plain.stdout) == (followed.returncode, followed.stdout), (plain, followed)
