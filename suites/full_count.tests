// Checks what happens at the count's limit, which a snapshot or combining can reach at once.
import quantiles { CountTooLarge, Incomparable, RankError, Sample, Snapshot, Summary }
import ./helpers { counting, full_of, summary_of, through_json }

// Restores a snapshot that says it has seen this many sevens.
fn sevens(error: RankError, count: Size) -> Summary<Int> {
  samples = List.filled_by(61, i => {
    rank = max(count * i / 60, 1)
    Sample<Int> { value: 7, min_rank: rank, max_rank: rank }
  })

  Summary<Int>.restore(Snapshot { version: 1, error, count, samples, pending: [] })
}

test "adding is refused once a snapshot has used up the count" {
  var summary = summary_of(0.01, counting(1, 1_000))
  summary.combine(sevens(0.01, (1 << 56) - 1_001))
  summary.add(2_000)
  expect summary.count == 1 << 56

  before = summary.snapshot()
  expect summary.add(3_000) fails CountTooLarge {}
  expect summary.snapshot() == before and summary.min() == 1 and summary.max() == 2_000
}

test "a NaN is still refused as a NaN when the count is full" {
  original = full_of(7.0)
  var summary = each(original, through_json(original))
  expect summary.add(8.0) fails CountTooLarge {}
  expect summary.add(F64.nan()) fails Incomparable {}
  expect summary.count == 1 << 56 and summary.max() == 7.0
}

test "adding goes right up to the limit, wherever in a batch that falls" {
  room = each(0..=11)
  var summary = sevens(0.2, (1 << 56) - room)
  for value in 0..room { summary.add(value) }

  before = summary.snapshot()
  expect summary.add(50) fails CountTooLarge {}
  expect summary.count == 1 << 56 and summary.snapshot() == before
}
