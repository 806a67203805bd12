// Checks that an optimized summary gives its minimum and maximum about as fast as a rank, and
// prints how long each took.
import quantiles { Summary }

const size = 1_150_000

// These are asked after every value, so they mustn't copy or sort what the summary holds.
fn has_right_ends(summary: Summary<Int>, latest: Int) -> Bool {
  claim never allocates

  summary.min() == 1 and summary.max() == latest
}

fn has_right_ranks(summary: Summary<Int>, latest: Int) -> Bool {
  claim never allocates

  summary.rank(1) == 0 and (summary.rank(latest) - (latest - 1)).abs() <= summary.tolerance()
}

// Adds 1,000 more values, and asks two questions after each.
fn time_of<E>(
  start: Summary<Int>,
  answers_well: fn(Summary<Int>, Int) -> Bool fails E,
) -> Duration {
  var summary = copy start
  started = Clock.monotonic()
  for value in size + 1..=size + 1_000 {
    summary.add(value)
    if not answers_well(summary, value) { panic("an answer was wrong after {value}") }
  }

  Clock.monotonic() - started
}

fn main() -> u8 {
  // This leaves 50,000 values waiting.
  var start = Summary<Int>.new(0.00001)
  for i in 0..size { start.add(7_919 * i % size + 1) }

  // A busy machine can slow down any one try.
  for _ in 0..5 {
    ends = time_of(start, has_right_ends)
    ranks = time_of(start, has_right_ranks)
    Console.print("2,000 ends took {ends}, and 2,000 ranks took {ranks}")
    if ends <= ranks * 3 { return 0 }
  }

  1
}
