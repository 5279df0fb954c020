expect program("perl", ["perl", "-Iinclude", "gen.pl"]) == "gen.pl"
expect program("perl", ["perl", "-MTime::Piece", "gen.pl"]) == "gen.pl"
expect program("sh", ["sh", "-ce", "cc -c src/a.c"]) == "sh -c"
expect program("bash", ["bash", "+x", "gen.sh"]) == "gen.sh"
expect program("bash", ["bash", "--rcfile", "/dev/null", "gen.sh"]) == "gen.sh"
expect program("python3", ["python3", "-mpytest", "tests"]) == "pytest"
expect program("sh", ["sh", "-s", "release"]) == "sh"
