expect program("perl", ["perl", "-Iinclude", "gen.pl"]) == "gen.pl"
expect program("perl", ["perl", "-MTime::Piece", "gen.pl"]) == "gen.pl"
expect program("sh", ["sh", "-ce", "cc -c src/a.c"]) == "sh -c"
expect program("bash", ["bash", "+x", "gen.sh"]) == "gen.sh"
expect program("bash", ["bash", "--rcfile", "/dev/null", "gen.sh"]) == "gen.sh"
expect program("python3", ["python3", "-mpytest", "tests"]) == "pytest"
expect program("sh", ["sh", "-s", "release"]) == "sh"

// These spellings come from each interpreter's manual. A # stands for a value.
table Manual                              | command: Str | options: Str | inline: Str | from_input: Str {
  bash                                    | "bash"       | "-e,-eux,+x,-o #,+o #,-euo #,-oe #,-O #,--norc,--rcfile #,--init-file #"
    | "-c,-ec,-ce,-lcx"                   | "-s,-es,-se"
  python                                  | "python3"    | "-u,-BE,-OO,-W #,-W#,-uX #,-uX#,--check-hash-based-pycs #" | "-c,-uc,-c#"
    | "-"
  perl                                    | "perl"       | "-w,-lan,-0777,-I #,-I#,-wI#,-M#,-m#,-pi#,-i,-F#,-CSDE,-d:#" | "-e,-E,-lne,-e#"
    | "-"
  ruby                                    | "ruby"       | "-w,-I #,-I#,-r #,-wr#,-C #,-E #,-Ke,-i#,-W:#,--disable #,--disable=#"
    | "-e,-ne,-e#"                        | "-"
  node                                    | "node"       | "-r #,-C #,--no-warnings,--require #,--require=#,--import #,--loader #"
    | "-e,-p,-pe,--eval,--eval=#,--print" | "-"
}

// A value may end in, or be, a letter that means something as an option.
type Value = include | c | e | s | m | o | r | lib
type Choice = (u8, Value)

fn spelled(spellings: Str, choice: Choice) -> List<Text> {
  all = spellings.split(',').list()
  all[Int(choice.0) % all.size].words().map(word => word.replace("#", choice.1.name))
}

test "a script keeps its name, whatever options come before or after it" (
  manual: Manual,
  before: List<Choice>,
  code: Choice,
  after: List<Text>,
) {
  runner = manual.command
  var start: List<Text> = [runner]
  for choice in before { start.append(spelled(manual.options, choice)) }

  expect program(runner, start + ["tools/gen"] + after) == "gen"
  expect program(runner, start + ["--", "-gen"] + after) == "-gen"
  expect program(runner, start + spelled(manual.inline, code) + ["a/b"] + after)
    .starts_with("{runner} -")
  expect program(runner, start + spelled(manual.from_input, code) + ["a/b"] + after) == runner
  if manual is :python {
    expect program(runner, start + spelled("-m #,-m#,-um #", code) + after) == code.1.name
  }
}

// A panic here would end the build.
test "any command line gets a name" (manual: Manual, letters: Text, words: List<Text>) {
  _ = program(manual.command, [manual.command, "-{letters}"] + words)
}

test "only an unknown script is revealed, and only by its own interpreter's command line" {
  expect without_arguments("sh").is_revealed_by("/bin/sh gen.sh")
  expect not without_arguments("sh").is_revealed_by("cc1 hash.c")
  expect not Name.known(each("pre.sh", "sh")).is_revealed_by("/bin/sh gen.sh")
}
