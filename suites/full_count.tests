// Checks what happens at the count's limit, which a snapshot or combining can reach at once.
import json
import quantiles {
  CombineError, CountTooLarge, ErrorTooSmall, Incomparable, RankError, Sample, Snapshot, Summary,
}
import ./helpers {
  counting, expect_same_answers, full_of, highest_first, summary_of, through_json, try_changing,
}

// Restores a snapshot that says it has seen this many sevens.
fn sevens(error: RankError, count: Size) -> Summary<Int> {
  samples = List.filled_by(61, i => {
    rank = max(count * i / 60, 1)
    Sample<Int> { value: 7, min_rank: rank, max_rank: rank }
  })

  Summary<Int>.restore(Snapshot { version: 1, error, count, samples, pending: [] })
}

test "adding is refused once a snapshot has used up the count" {
  var summary = summary_of(0.01, counting(1, 1_000))
  summary.combine(sevens(0.01, (1 << 56) - 1_001))
  summary.add(2_000)
  expect summary.count == 1 << 56

  before = summary.snapshot()
  expect summary.add(3_000) fails CountTooLarge {}
  expect summary.snapshot() == before and summary.min() == 1 and summary.max() == 2_000
}

test "a NaN is still refused as a NaN when the count is full" {
  original = full_of(7.0)
  var summary = each(original, through_json(original))
  expect summary.add(8.0) fails CountTooLarge {}
  expect summary.add(F64.nan()) fails Incomparable {}
  expect summary.count == 1 << 56 and summary.max() == 7.0
}

test "adding goes right up to the limit, wherever in a batch that falls" {
  room = each(0..=11)
  var summary = sevens(0.2, (1 << 56) - room)
  for value in 0..room { summary.add(value) }

  before = summary.snapshot()
  expect summary.add(50) fails CountTooLarge {}
  expect summary.count == 1 << 56 and summary.snapshot() == before
}

test "combining can reach a count of 2^56, but not pass it" {
  var summary = full_of(7)
  expect summary.count == 1 << 56 and summary.quantile(0.5) == 7

  expect summary.combine(summary) fails CombineError.count_too_large
  expect summary.combine(summary_of(0.01, [8])) fails CombineError.count_too_large
  summary.combine(Summary<Int>.new(0.01))
  expect summary.count == 1 << 56 and summary.max() == 7 and summary.rank(8) == 1 << 56

  // With several reasons, the error comes first, and then the order.
  expect summary.combine(summary_of(0.02, [8])) fails CombineError.larger_error
  expect summary.combine(highest_first([1, 2])) fails CombineError.different_order
}

test "the error can be changed at the largest count" {
  var summary = full_of(7)
  expect summary.change_error(0.000000001) fails ErrorTooSmall {}

  expect try_changing(edit summary, each(0.02, 0.999999999))
  expect summary.count == 1 << 56 and summary.quantile(0.5) == 7 and summary.rank(8) == 1 << 56
}

test "a snapshot's size follows what's held, even at the largest count" {
  summary = full_of(7)
  expect json.encode(summary.snapshot()).size < 100 * (summary.retained() + 1)
  expect_same_answers(through_json(summary), summary, [7, 8])
}

test "levels that each double the error stay small and accurate, all the way to 2^56 values" {
  var level = summary_of(0.000003, counting(1, 1 << 8))
  for _ in 0..12 {
    var next = Summary<Int>.new(RankError.units(2 * level.error.units))
    for _ in 0..16 { next.combine(level) }
    level = next
  }

  // Each of the 256 values is there 2^48 times.
  expect level.count == 1 << 56 and level.retained() < 500
  for value in 1..=257 {
    expect (level.rank(value) - ((value - 1) << 48)).abs() <= level.tolerance()
  }

  expect level.min() == 1 and level.max() == 256 and level.quantile(0.5) is some(125..=132)
}
