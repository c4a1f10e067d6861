// A worksheet that keeps a search to "oldest first". A line's repeats are picked in date order, and
// none is settled in an earlier period than the one before it.

// Which line a bill repeats. Of a line's repeats, the older has the lower `rank`. The numbers
// are narrow because every choice of every search holds one, and a search is slower for their size.
pub data Repeat { series: u32, rank: i32 }

// The repeat of a line that was picked last, and its period.
pub data Turn { rank: i32 = 0, period: Size = 0 }

pub data Turns { by_series: List<Turn> }

// No repeat has been picked yet.
pub fn Turns.new(series_count: Size) -> Turns {
  claim every repeat: Repeat? { result.first_period(repeat) == 0 }

  Turns { by_series: List.filled(series_count, Turn {}) }
}

// The first period in which a bill may be settled.
pub fn Turns.first_period(self, repeat: Repeat?) -> Size {
  Repeat { series, rank } = repeat else return 0
  if @by_series.get(series) is some(last) and last.rank < rank { last.period } else { 0 }
}

// Returns what `take_back` needs to undo it.
pub fn Turns.record(edit self, repeat: Repeat?, period: Size) -> Turn {
  Repeat { series, rank } = repeat else return Turn {}
  replace(edit @by_series[series], Turn { rank, period })
}

pub fn Turns.take_back(edit self, repeat: Repeat?, previous: Turn) {
  if repeat is some(taken) { @by_series[taken.series] = previous }
}

test "a repeat waits for an older one of its own line only" {
  var turns = Turns(2)
  older = Repeat { series: 1, rank: -5 }
  previous = turns.record(older, 3)
  expect turns.first_period(Repeat { series: 1, rank: -4 }) == 3
  expect turns.first_period(Repeat { series: 0, rank: 9 }) == 0 and turns.first_period(none) == 0
  turns.take_back(older, previous)
  expect turns == Turns(2)
}
