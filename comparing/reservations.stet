// Says which numbers a type reserves, however its ranges are split or ordered.

must only panic explicitly

import ../model { NumberRange }

// Includes both of its ends.
pub data Run { first: Int, last: Int }

// Has the longest runs of numbers that aren't reserved, in order.
pub type Reservations { free: List<Run> }

pub fn Reservations.new(ranges: [NumberRange]) -> Reservations {
  Reservations { free: gaps(ranges.map(range => Run { first: range.first, last: range.last })) }
}

pub fn Reservations.has(self, number: Int) -> Bool {
  run = @free.get(@free.partition_point(run => run.last < number)) else return true
  number < run.first
}

// Returns the longest runs of numbers that are reserved here and not in `later`, in order. Those
// are the numbers that are neither free here nor reserved there.
pub fn Reservations.dropped_by(self, later: Reservations) -> List<Run> {
  gaps(@free + gaps(later.free))
}

// Returns the longest runs of numbers that are in none of the given ones, in order.
fn gaps(runs: [Run]) -> List<Run> {
  var found = List<Run>(), next = Int.min_value()
  for run in runs.sorted_by(run => run.first) {
    if next < run.first { found.push(Run { first: next, last: run.first - 1 }) }
    if run.last == Int.max_value() { return found }
    next = max(next, run.last + 1)
  }

  found.push(Run { first: next, last: Int.max_value() })
  found
}
