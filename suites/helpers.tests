// The helpers that more than one suite uses. A suite imports these, and never another suite.
import json { Json }
import quantiles { Fraction, RankError, Sample, Snapshot, Summary, decode_snapshot }
import random

pub const billion = 1_000_000_000

// Tests draw their errors as a Percent, and small changes to an error or a rank as a Nudge.
pub type Percent = Int where 1 <= it <= 99
pub type Nudge = Int where -3 <= it <= 3

pub fn error_of(percent: Percent) -> RankError { RankError.units(percent * billion / 100) }

pub fn is_at_most(a: Int, b: Int) -> Bool { a <= b }
pub fn is_at_least(a: Int, b: Int) -> Bool { a >= b }
pub fn is_in_key_order(a: Text, b: Text) -> Bool { a.lower_ascii() <= b.lower_ascii() }

// Arrival orders that are common, or hard on a summary.
pub type Arrival =
  | ascending
  | descending
  | shuffled
  | inward
  | outward
  | sawtooth
  | bit_reversed
  | few_values
  | mostly_one_value
  | constant

pub fn stream_of(arrival: Arrival, size: Size) -> List<Int> {
  var rng = random.new(1)
  List.filled_by(size, i => match arrival {
    :ascending => i
    :descending => -i
    :shuffled => rng.below(1 << 40)
    :inward => if i % 2 == 0 { i } else { 2 * size - i }
    :outward => if i % 2 == 0 { i } else { -i }
    :sawtooth => i % 97 * size + i
    :bit_reversed => Int(u32(i).reverse_bits())
    :few_values => rng.below(5)
    :mostly_one_value => if rng.chance(0.8) { 500 } else { rng.below(1000) }
    :constant => 7
  })
}

// Returns `size` numbers, starting from `first`.
pub fn counting(first: Int, size: Size, step: Int = 1) -> List<Int> {
  List.filled_by(size, i => first + i * step)
}

pub fn summary_of<T: Owned + Copy + Ordered>(error: RankError, values: [T]) -> Summary<T> {
  var summary = Summary<T>.new(error)
  for value in values { summary.add(value) }
  summary
}

pub fn highest_first(values: [Int]) -> Summary<Int> {
  var summary = Summary<Int>.ordered_by(0.01, is_at_least)
  for value in values { summary.add(value) }
  summary
}

pub fn keys_of(words: [Text]) -> Summary<Text> {
  var keys = Summary<Text>.ordered_by(0.01, is_in_key_order)
  for word in words { keys.add(word) }
  keys
}

// Returns a summary with an error of 0.01 that stands for 2^56 copies of a value, and so is full.
pub fn full_of<T: Owned + Copy + Ordered>(value: T) -> Summary<T> {
  var summary = summary_of(0.01, [value])
  for _ in 0..56 { summary.combine(summary) }
  summary
}

// Each row is a value, its lowest rank and its highest rank.
pub fn samples_of(rows: [(Int, Int, Int)]) -> List<Sample<Int>> {
  rows.map(((value, min_rank, max_rank)) => Sample { value, min_rank, max_rank })
}

// Saves a summary and restores it, in the way that the README shows.
pub fn through_json<T: Owned + Copy + Ordered + Json>(summary: Summary<T>) -> Summary<T> {
  text = json.encode(summary.snapshot())

  // Some importers use `json.decode`, so that has to read the whole snapshot back too.
  expect json.encode(json.decode<Snapshot<T>>(text)) == text
  Summary<T>.restore(decode_snapshot(text))
}

pub fn expect_same_answers<T: Owned + Copy + Equal>(a: Summary<T>, b: Summary<T>, probes: [T]) {
  expect a.error == b.error and a.count == b.count and a.retained() == b.retained()
  fractions = List.filled_by(101, i => Fraction.units(i * 10_000_000))
  expect a.quantiles(fractions) == b.quantiles(fractions)
  for value in probes { expect a.rank(value) == b.rank(value) }
}

// Expects a value to be in the stream, within some ranks of the one that's `part / parts` through
// it.
pub fn expect_near<T: Ordered>(sorted: [T], value: T, part: Int, parts: Int, allowed: Int) {
  rank = max((sorted.size * part).ceil_div(parts), 1)
  expect sorted[sorted.partition_point(other => other < value)] == value
  expect sorted[max(rank - allowed, 1) - 1] <= value
  expect value <= sorted[min(rank + allowed, sorted.size) - 1]
}

pub fn expect_accurate<T: Owned + Copy + Ordered>(summary: Summary<T>, stream: [T], probes: [T]) {
  sorted = stream.sorted()
  allowed = stream.size * summary.error.units / billion
  expect summary.count == stream.size and summary.tolerance() == allowed
  expect summary.min() == sorted.first() and summary.max() == sorted.last()

  for value in sorted + probes {
    expect (summary.rank(value) - sorted.partition_point(other => other < value)).abs() <= allowed
  }

  if stream.is_empty() { return }

  // There's a fraction for every rank.
  fractions = List.filled_by(stream.size + 1, i => Fraction.units(billion * i / stream.size))
  values = summary.quantiles(fractions) else panic("the stream isn't empty")
  expect values.size == fractions.size and values.is_sorted()
  for i, value in values {
    expect_near(sorted, value, fractions[i].units, billion, allowed)
  }

  expect summary.quantile(fractions[stream.size / 3]) == values[stream.size / 3]

  for parts in [1, 2, 7, stream.size + 3] {
    cuts = summary.partition(parts) else panic("the stream isn't empty")
    expect cuts.size == parts - 1 and cuts.is_sorted()
    for i, cut in cuts { expect_near(sorted, cut, i + 1, parts, allowed) }
  }
}

// Greenwald and Khanna's bound is 5.5 batches of samples for each time that the stream doubles.
// These tests allow only one, so that they notice a loss long before it breaks that bound.
pub fn room_for(count: Int, batch_size: Int) -> Int {
  doublings = F64(max(count / batch_size, 1)).log2().to_int() else panic("it's finite")
  batch_size * (doublings + 3)
}

// Tries a change, checks what the rules say of either outcome, and returns whether it was accepted.
pub fn try_changing<T: Owned + Copy + Equal>(edit summary: Summary<T>, error: RankError) -> Bool {
  before = copy summary
  summary.change_error(error) catch _ {
    expect error < before.error and before.retained() < before.count
    expect summary.snapshot() == before.snapshot()
    return false
  }

  expect summary.error == error and summary.retained() <= before.retained()
  true
}
