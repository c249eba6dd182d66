// Says which numbers a type reserves, however its ranges are split or ordered.

must only panic explicitly

import ../model { NumberRange }
import ../rules { is_reserved }

// Includes both of its ends.
pub data Run { first: Int, last: Int } where first <= last

pub spec fn covers(runs: [Run], number: Int) -> Bool {
  any run in runs { run.first <= number <= run.last }
}

// They're in order, and no two could be joined.
spec fn are_apart(runs: [Run]) -> Bool {
  every i in 0..runs.size {
    every j in 0..i { runs[j].last + 1 < runs[i].first }
  }
}

// Has the longest runs of numbers that aren't reserved, in order.
pub type Reservations { free: List<Run> }
  claim are_apart(@free)

pub spec fn Reservations.include(self, number: Int) -> Bool { not covers(@free, number) }

pub fn Reservations.new(ranges: [NumberRange]) -> Reservations {
  claim every number: Int { result.include(number) == is_reserved(number, ranges) }

  runs = ranges.map(range => {
    if range.first > range.last { panic("a range that runs backward is a mistake") }
    Run { first: range.first, last: range.last }
  })

  Reservations { free: gaps(runs) }
}

pub fn Reservations.has(self, number: Int) -> Bool {
  claim result == @include(number)

  run = @free.get(@free.partition_point(run => run.last < number)) else return true
  number < run.first
}

// Returns the longest runs of numbers that are reserved here and not in `later`, in order. Those
// are the numbers that are neither free here nor reserved there.
pub fn Reservations.dropped_by(self, later: Reservations) -> List<Run> {
  claim are_apart(result) and every number: Int {
    covers(result, number) == (@include(number) and not later.include(number))
  }

  claim result.is_empty() or (@include(result[0].first) and not later.include(result[0].first))

  gaps(@free + gaps(later.free))
}

// Returns the longest runs of numbers that are in none of the given ones, in order.
fn gaps(runs: [Run]) -> List<Run> {
  claim are_apart(result)
  claim every number: Int { covers(result, number) != covers(runs, number) }

  var found = List<Run>(), next = Int.min_value()
  sorted = runs.sorted_by(run => run.first)
  for at, run in sorted {
    invariant every done in sorted[..at] { done.last < next }
    invariant every each in found {
      every later in sorted[at..] { each.last < later.first }
    }

    invariant every number: Int {
      covers(found, number) == (number < next and not covers(sorted[..at], number))
    }

    if next < run.first { found.push(Run { first: next, last: run.first - 1 }) }
    if run.last == Int.max_value() { return found }
    next = max(next, run.last + 1)
  }

  found.push(Run { first: next, last: Int.max_value() })
  found
}
