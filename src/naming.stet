// Chooses the name that a process is listed under. A script goes by its own name, since "sh" would
// say nothing about which one is slow.

pub type Name =
  | known(Text)
  | unknown_script(Text)  // This is its interpreter's name. No sample has seen its arguments.

pub fn Name.text(self) -> Text {
  match self {
    :known(name) => name
    :unknown_script(interpreter) => "{interpreter} (unknown script)"
  }
}

// Whether it's an unknown script, and this is its interpreter's command line.
pub fn Name.is_revealed_by(self, command_line: Str) -> Bool {
  :unknown_script(interpreter) = self else return false

  // The interpreter's path may have spaces, so its name needn't be in the first word.
  command_line.words().any(word => file_name(word) == interpreter)
}

table Interpreter | names: Str {
  shell           | "sh bash dash ash ksh zsh"
  python          | "python pypy"
  perl            | "perl"
  ruby            | "ruby"
  node            | "node"
}

// What one letter in a word such as -euo means.
type Letter =
  | flag
  | code          // The code is on the command line.
  | from_input    // The code is on standard input.
  | module        // Its value names what to run.
  | valued        // Its value is the rest of the word, or else the next word.
  | takes_rest    // Its value is the rest of the word, if any.
  | takes_next    // Its value is the next word, and more letters may follow.
  | takes_letter  // Its value is the next letter.

table meaning(interpreter: Interpreter, letter: u8) -> Letter {
  :shell or :python | 'c'                      => :code
  :shell            | 's'                      => :from_input
  :shell            | 'o' or 'O'               => :takes_next
  :python           | 'm'                      => :module
  :python           | 'W' or 'X'               => :valued
  :perl             | 'e' or 'E'               => :code
  :perl             | 'I'                      => :valued
  :perl             | 'M' or 'm' or 'C' or 'D' => :takes_rest
  :perl or :ruby    | 'i' or 'F' or 'x' or ':' => :takes_rest
  :ruby             | 'e'                      => :code
  :ruby             | 'I' or 'r' or 'C' or 'E' => :valued
  :ruby             | 'K'                      => :takes_letter
  :node             | 'e' or 'p'               => :code
  :node             | 'r' or 'C'               => :valued
  _                 | _                        => :flag
}

// The long options that may have their value in the next word.
table valued_options(interpreter: Interpreter) -> Str {
  :shell  => "rcfile init-file"
  :python => "check-hash-based-pycs"
  :perl   => ""
  :ruby   => "enable disable encoding"
  :node   => "require import loader experimental-loader conditions env-file input-type title"
}

// The kernel cuts a process's name to this many bytes.
const max_name_size = 15

// `name` is the kernel's name for the process.
pub fn without_arguments(name: Str) -> Name {
  if interpreter_named(name) is none { :known(name) } else { :unknown_script(name) }
}

pub fn program(name: Str, arguments: [Text]) -> Text {
  require not arguments.is_empty()

  runner = file_name(arguments[0])
  if interpreter_named(runner) is some(interpreter) {
    return script(interpreter, runner, arguments[1..])
  }

  if name.size == max_name_size and runner.starts_with(name) { runner } else { name }
}

const version_characters = ascii_set("0123456789.")

fn interpreter_named(name: Str) -> Interpreter? {
  unversioned = name.trim_chars(version_characters)
  Interpreter.all.first_where(each => each.names.words().has(unversioned))
}

// Reads the interpreter's options as it would, as far as the first word that says what to run.
fn script(interpreter: Interpreter, runner: Str, arguments: [Text]) -> Text {
  var next = 0
  while arguments.get(next) is some(word) {
    next += 1
    if word == "--" or (word == "-" and interpreter is :shell) { break }
    if word == "-" { return runner }

    if word.strip_prefix("--") is some(option) {
      name = option.cut('=').0
      if interpreter is :node and (name == "eval" or name == "print") {
        return "{runner} -{Char(name[0])}"
      }

      if valued_options(interpreter).words().has(option) { next += 1 }
      continue
    }

    is_option = word.starts_with("-") or (word.starts_with("+") and interpreter is :shell)
    if not is_option { return file_name(word) }

    var at = 1
    while word.get(at) is some(letter) {
      at += 1
      match meaning(interpreter, letter) {
        :flag => {}
        :code => return "{runner} -{Char(letter)}"
        :from_input => return runner
        :module => return if at < word.size { word[at..] } else { arguments.get(next) else runner }
        :valued => {
          if at == word.size { next += 1 }
          break
        }
        :takes_rest => break
        :takes_next => next += 1
        :takes_letter => at += 1
      }
    }
  }

  file_name(arguments.get(next) else runner)
}

fn file_name(path: Str) -> Str { path.cut_last('/').1 else path }

expect program("cc1", ["/usr/lib/gcc/cc1", "a.c"]) == "cc1"
expect without_arguments("sed").text() == "sed"
expect program("x86_64-linux-gn", ["/bin/x86_64-linux-gnu-gcc"]) == "x86_64-linux-gnu-gcc"
expect program("configure", ["/bin/sh", "./configure", "-c"]) == "configure"
expect program("bash", ["bash", "--norc", "-euo", "pipefail", "ci/gen.sh"]) == "gen.sh"
expect program("sh", ["/bin/sh", "-ec", "cc a.c"]) == "sh -c"
expect program("python3.12", ["python3.12", "-W", "error", "-m", "pytest"]) == "pytest"
expect program("perl", ["perl", "-pe", "s/a/b/"]) == "perl -e"
expect program("sh", ["sh"]) == "sh"
