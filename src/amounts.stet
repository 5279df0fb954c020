// Writes amounts of time.

// Rounds toward zero, to the hundredths of a second that the kernel counts in.
pub fn time(amount: Duration) -> Text {
  hundredths = amount.ms().abs() / 10
  sign = if amount < 0s and hundredths > 0 { "-" } else { "" }
  minutes = hundredths / 6000
  seconds = hundredths / 100 % 60
  fraction = (hundredths % 100).zero_pad(2)
  if minutes == 0 { return "{sign}{seconds}.{fraction}s" }
  "{sign}{minutes}m{seconds.zero_pad(2)}.{fraction}s"
}

// Every estimate in a report is written by one of these two, so that each has its mark.
pub fn estimate(amount: Duration) -> Text {
  claim result.starts_with("~")

  "~{time(amount)}"
}

// Writes some work as a percentage of the whole. It's an estimate if any of that work is.
pub fn share(seen: Duration, estimated: Duration, whole: Duration) -> Text {
  claim if estimated > 0s and whole != 0s { result.starts_with("~") }

  if whole == 0s { return "" }
  percent = (100.0 * (seen + estimated).float_seconds() / whole.float_seconds()).to_fixed(0)
  if estimated > 0s { "~{percent}%" } else { "{percent}%" }
}

expect time(1234ms) == "1.23s"
expect time(20m + 5070ms) == "20m05.07s"
expect time(0s - 30ms) == "-0.03s"
expect time(0s - 3ms) == "0.00s"
expect estimate(8m) == "~8m00.00s"
expect share(8m, 0s, 20m) == "40%"
expect share(7m, 1m, 20m) == "~40%"
