// A part of a run. Moments are counted from the run's start.

// A run's last sample is taken at its very end, so a stretch that reaches the end includes it.
pub data Stretch { from: Duration, to: Duration, reaches_end: Bool }

pub fn Stretch.whole(end: Duration) -> Stretch { Stretch { from: 0s, to: end, reaches_end: true } }

// Returns none unless it begins before both its own end and the run's.
pub fn Stretch.between(from: Duration, to: Duration, end: Duration) -> Stretch? {
  claim (result is not none) == (from < to and from < end)
  claim if result is some(stretch) {
    stretch.to <= end and every moment: Duration {
      if moment <= end {
        stretch.has(moment) == (from <= moment and (moment < to or to >= end))
      }
    }
  }

  if from >= min(to, end) { return none }
  Stretch { from, to: min(to, end), reaches_end: to >= end }
}

pub fn Stretch.length(self) -> Duration { @to - @from }

pub fn Stretch.has(self, moment: Duration) -> Bool { @meets(moment, moment) }

// Whether it has any of the moments from `first` through `last`.
pub fn Stretch.meets(self, first: Duration, last: Duration) -> Bool {
  @from <= last and (first < @to or @reaches_end)
}

test Stretch.between {
  0s, 2s, 5s => Stretch { from: 0s, to: 2s, reaches_end: false }
  2s, 1h, 5s => Stretch { from: 2s, to: 5s, reaches_end: true }
  2s, 2s, 5s => none
  5s, 1h, 5s => none
}
