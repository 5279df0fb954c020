// Reads a report back as a person would, for the other tests.

pub data Figure { hundredths: Int, is_marked: Bool }

// Reads a word such as ~-1m02.03s.
pub fn figure(word: Str) -> Figure {
  digits = word.trim_prefix("~").trim_prefix("-").strip_suffix("s") else panic("it isn't a time")
  (minutes, seconds) = if digits.cut('m') is (before, some(after)) {
    (before, after)
  } else {
    ("0", digits)
  }

  size = number(minutes) * 6000 + number(seconds.replace(".", ""))
  Figure { hundredths: if word.has('-') { -size } else { size }, is_marked: word.starts_with("~") }
}

fn number(digits: Str) -> Int { digits.to_int() else panic("it isn't a number") }

// The lines of a section, without its heading.
pub fn section(report: Str, title: Str) -> List<Text> {
  lines = report.lines()
  start = lines.find_where(line => line.starts_with(title)) else return []
  rest = lines[start + 1..]
  rest[..rest.find("") else rest.size].map(line => "{line}")
}

fn cells(line: Str) -> List<Text> {
  line.split_text("  ").map(cell => "{cell.trim()}").filter(cell => not cell.is_empty())
}

// The cells of each row of a section.
pub fn rows_of(report: Str, title: Str) -> List<List<Text>> {
  section(report, title).map(line => cells(line))
}

// Returns the seen and the estimated work, and expects each to be drawn and marked as what it is.
pub fn marked_timeline_totals(report: Str) -> (Int, Int) {
  var seen = 0, estimated = 0
  for line in section(report, "TIMELINE") {
    if line.starts_with("· alive") { continue }
    total = figure(line.words().last() else "")
    if total.is_marked { estimated += total.hundredths } else { seen += total.hundredths }
    expect line.char_list().any(mark => mark is '░'..='▓') == total.is_marked
    expect line.char_list().any(mark => mark is '▁'..='█')
      == (not total.is_marked and total.hundredths > 0)
  }

  (seen, estimated)
}

// Returns the seen and the estimated work, and expects whatever has an estimate in it to be marked.
pub fn marked_program_totals(report: Str) -> (Int, Int) {
  var seen = 0, estimated = 0
  for row in rows_of(report, "BY PROGRAM") {
    [_, _, own, brief, last, share] = row else panic("a row has six cells")
    expect [own, brief, last].map(cell => figure(cell).is_marked) == [false, true, true]

    unseen = figure(brief).hundredths + figure(last).hundredths
    expect share.starts_with("~") == (unseen > 0)
    seen += figure(own).hundredths
    estimated += unseen
  }

  for line in report.lines().filter(line => line.contains(" spent ")) {
    for word in line.words() {
      if word.bytes.any(byte => byte.is_digit()) { expect word.starts_with("~") }
    }
  }

  (seen, estimated)
}

pub data SumRow { label: Text, amount: Text, share: Text? }

pub fn SumRow.hundredths(self) -> Int { figure(@amount).hundredths }

// Returns the rows of THE SUM, and expects them to add up as they're printed, with just the
// estimates marked.
pub fn checked_sum(report: Str) -> List<SumRow> {
  rows = rows_of(report, "THE SUM")
    .map(row => SumRow { label: row[0], amount: row[1], share: row.get(2) })
  total = rows.find_where(row => row.label == "Reported at exit") else panic("it has a total")
  expect rows[total - 1].label == "Unexplained"
  expect rows[..total].sum(row => row.hundredths()) == rows[total].hundredths()

  for at, row in rows {
    expect figure(row.amount).is_marked == row.label.starts_with("Estimated")
    expect (row.share else "").starts_with("~") == (at == 1 and row.hundredths() > 0)
  }

  rows
}
