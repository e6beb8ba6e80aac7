// One side of one street, as a sorted line of numbers that can be searched.

// Consecutive numbers that belong to one owner. The caller decides what an owner's number means.
pub data Run { low: Size, high: Size, owner: Size } where low <= high

pub spec fn Run.has(self, number: Int) -> Bool { @low <= number <= @high }

pub type Runs { sorted: List<Run> }
  claim every i in 0..@sorted.size {
    every j in 0..i { @sorted[j].high < @sorted[i].low }
  }

pub spec fn Runs.owner_of(self, number: Int) -> Size? {
  @sorted.first_where(run => run.has(number))?.owner
}

// Whether just the numbers in these runs have owners, and each got its owner from one of them.
pub spec fn Runs.is_made_of(self, runs: [Run]) -> Bool {
  every number: Int {
    match @owner_of(number) {
      some(owner) => any run in runs { run.has(number) and run.owner == owner }
      none => every run in runs { not run.has(number) }
    }
  }
}

// Where runs overlap, the one that starts lowest owns the numbers, or the first given of those.
pub fn Runs.of(runs: [Run]) -> Runs {
  claim result.is_made_of(runs)

  by_low = runs.sorted_by(run => run.low)
  var sorted = List<Run>()
  for at, run in by_low {
    invariant every part in sorted {
      any whole in by_low[..at] {
        whole.owner == part.owner and whole.low <= part.low and whole.high == part.high
      }
    }

    invariant every done in by_low[..at] {
      every number: Int {
        if done.has(number) {
          any part in sorted { part.has(number) }
        }
      }
    }

    low = if sorted.last() is some(last) { max(run.low, last.high + 1) } else { run.low }
    if low <= run.high { sorted.push(Run { ..run, low }) }
  }

  Runs { sorted }
}

pub data Stretch { high: Size, owner: Size? }

// Finds who owns `low`, and how far toward `limit` that stays the same.
pub fn Runs.stretch_from(self, low: Size, limit: Size) -> Stretch {
  require low <= limit
  claim low <= result.high <= limit
  claim every number: Int {
    if low <= number <= result.high { @owner_of(number) == result.owner }
  }

  match @sorted.get(@sorted.partition_point(run => run.high < low)) {
    some(run) if run.low <= low => Stretch { high: min(run.high, limit), owner: run.owner }
    some(next) => Stretch { high: min(next.low - 1, limit), owner: none }
    none => Stretch { high: limit, owner: none }
  }
}

test "the run that starts lowest owns an overlap, and nobody owns a gap" {
  runs = Runs.of([
    Run { low: 15, high: 30, owner: 0 },
    Run { low: 10, high: 20, owner: 1 },
    Run { low: 10, high: 12, owner: 2 },
  ])
  expect runs.stretch_from(0, 99) == Stretch { high: 9, owner: none }
  expect runs.stretch_from(10, 99) == Stretch { high: 20, owner: 1 }
  expect runs.stretch_from(21, 25) == Stretch { high: 25, owner: 0 }
  expect runs.stretch_from(31, 99) == Stretch { high: 99, owner: none }
}
