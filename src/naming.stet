// Chooses the name that a process is listed under. A script goes by its own name, since "sh" would
// say nothing about which one is slow.

// `inline` has the letters of the options that give the code itself, and `valued` those of the
// other options that take the next argument.
table Interpreter | names: Str                 | inline: Str | valued: Str {
  shell           | "sh bash dash ash ksh zsh" | "c"         | "oO"
  python          | "python pypy"              | "c"         | "WX"
  perl            | "perl"                     | "eE"        | "I"
  ruby            | "ruby"                     | "e"         | "Ir"
  node            | "node"                     | "ep"        | "r"
}

// The kernel cuts a process's name to this many bytes.
const max_name_size = 15

pub fn program(name: Str, arguments: [Text]) -> Text {
  runner = file_name(arguments.first() else return name)
  unversioned = runner.trim_chars(version_characters)
  if Interpreter.all.first_where(each => each.names.words().has(unversioned)) is some(interpreter) {
    return script(interpreter, runner, arguments[1..])
  }

  if name.size == max_name_size and runner.starts_with(name) { runner } else { name }
}

const version_characters = ascii_set("0123456789.")

fn script(interpreter: Interpreter, runner: Str, arguments: [Text]) -> Text {
  var is_value = false
  for word in arguments {
    if replace(edit is_value, false) or word.starts_with("--") { continue }
    letters = word.strip_prefix("-") else return file_name(word)
    if letters.bytes.last() is some(last) {
      if interpreter.inline.bytes.has(last) { return "{runner} -{Char(last)}" }
      is_value = interpreter.valued.bytes.has(last)
    }
  }

  runner
}

fn file_name(path: Str) -> Str { path.cut_last('/').1 else path }

expect program("cc1", ["/usr/lib/gcc/cc1", "a.c"]) == "cc1"
expect program("sed", []) == "sed"
expect program("x86_64-linux-gn", ["/bin/x86_64-linux-gnu-gcc"]) == "x86_64-linux-gnu-gcc"
expect program("configure", ["/bin/sh", "./configure", "-c"]) == "configure"
expect program("bash", ["bash", "--norc", "-euo", "pipefail", "ci/gen.sh"]) == "gen.sh"
expect program("sh", ["/bin/sh", "-ec", "cc a.c"]) == "sh -c"
expect program("python3.12", ["python3.12", "-W", "error", "-m", "pytest"]) == "pytest"
expect program("perl", ["perl", "-pe", "s/a/b/"]) == "perl -e"
expect program("sh", ["sh"]) == "sh"
