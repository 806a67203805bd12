// Checks that a summary which has taken in others answers for all of their streams.
import quantiles { CombineError, RankError, Summary }
import ./helpers {
  Arrival, Percent, counting, error_of, expect_accurate, full_of, highest_first, stream_of,
  summary_of,
}

test "a summary stands for both streams, and the other is unchanged" {
  var a = summary_of(0.01, [5, 1, 9])
  b = summary_of(0.01, [7, 3])
  a.combine(b)
  expect a.count == 5 and a.tolerance() == 0 and a.min() == 1 and a.max() == 9
  expect a.quantile(0.5) == 5 and a.rank(7) == 3 and a.partition(2) == [5]
  expect b.count == 2 and b.quantile(0.5) == 3
}

// Returns each sample's value, lowest rank, highest rank and band.
fn rows_of(summary: Summary<Int>) -> List<(Int, Int, Int, Int)> {
  summary.snapshot().samples.map(sample => {
    (sample.value, Int(sample.min_rank), Int(sample.max_rank), sample.band)
  })
}

test "combining leaves exactly these samples, and a larger error then leaves just the ends" {
  var summary = summary_of(0.25, counting(10, 10, 10))
  summary.combine(summary_of(0.25, [5, 35, 65, 95, 125]))
  expect summary.snapshot().count == 15 and summary.snapshot().pending == []
  expect rows_of(summary) == [(5, 1, 1, 1), (40, 5, 7, 1), (90, 10, 12, 1), (125, 15, 15, 1)]
  expect summary.quantiles([0.25, 0.5, 0.75]) == [5, 40, 90] and summary.rank(60) == 8

  summary.change_error(0.5)
  expect rows_of(summary) == [(5, 1, 1, 3), (125, 15, 15, 3)]
}

// Combines neighbors, and then those, until one is left.
fn combined_in_pairs(take summaries: List<Summary<Int>>) -> Summary<Int> {
  var level = summaries
  while level.size > 1 {
    level = level.chunks(2).map(pair => {
      var both = copy pair[0]
      for other in pair[1..] { both.combine(other) }
      both
    })
  }

  level[0]
}

test "summaries can be combined in pairs, and then go on adding" {
  var all = combined_in_pairs(counting(1, 64).map(k => summary_of(0.01, counting(k, 1000, 64))))
  expect all.count == 64_000 and all.quantile(0.5) is some(31_360..=32_640)

  for value in 64_001..=100_000 { all.add(value) }
  expect all.tolerance() == 1000 and all.max() == 100_000
  expect all.quantile(0.9) is some(89_000..=91_000)
}

test "every answer is within the error for long streams, however they're split and grouped" {
  stream = stream_of(each(Arrival.all), 3_000)
  errors: List<RankError> = each([0.02, 0.02], [0.02, 0.01], [0.3, 0.001])
  parts = stream.chunks(each(37, 1_100)).map(part => summary_of(errors[1], part))

  var in_turn = Summary<Int>.new(errors[0])
  for part in parts { in_turn.combine(part) }
  expect_accurate(in_turn, stream, [-(1 << 50), 1 << 50])
  expect_accurate(combined_in_pairs(parts), stream, [-(1 << 50), 1 << 50])
}

test "every answer is within the error for every split of six values from 0 to 2" {
  error: RankError = each(0.2, 0.34, 0.5)
  for code in 0..Int(3).pow(6) {
    stream = List.filled_by(6, i => code / Int(3).pow(i) % 3)
    for split in 0..=6 {
      var summary = summary_of(error, stream[..split])
      summary.combine(summary_of(error, stream[split..]))
      expect_accurate(summary, stream, [3])
    }
  }
}

type Slot = Int where 0 <= it <= 3
type Step = add(Slot, List<i8>) | combine(Slot, Slot)

test "every answer is within the error after any adding and combining" (
  first: Percent,
  second: Percent,
  steps: List<Step>,
) {
  percents = [first, first, second, second]
  var summaries = percents.map(percent => Summary<i8>.new(error_of(percent)))
  var streams = List.filled(4, List<i8>())
  for step in steps {
    match step {
      :add(to, values) => {
        for value in values { summaries[to].add(value) }
        streams[to].extend(values)
      }
      :combine(to, from) if percents[from] > percents[to] => {
        expect summaries[to].combine(summaries[from]) fails CombineError.larger_error
      }
      // The plain streams double each time, so they're only followed this far.
      :combine(to, from) => if streams[to].size + streams[from].size <= 500 {
        held = summaries[to].retained() + summaries[from].retained()
        summaries[to].combine(summaries[from])
        streams[to] = streams[to] + streams[from]
        expect summaries[to].retained() <= held
      }
    }
  }

  for slot, summary in summaries {
    expect summary.error.units == percents[slot] * 10_000_000
    expect_accurate(summary, streams[slot], [-128, 0, 127])
  }
}

test "taking in an empty summary changes no answer, now or later" {
  stream = stream_of(:shuffled, 2_000)
  var summary = summary_of(0.01, stream[..1_050])
  summary.combine(Summary<Int>.new(each(0.01, 0.001)))
  expect summary.partition(1_050) == summary_of(0.01, stream[..1_050]).partition(1_050)

  for value in stream[1_050..] { summary.add(value) }
  expect summary.partition(2_000) == summary_of(0.01, stream).partition(2_000)
}

test "a larger error and a different order are refused, each with its own reason" {
  var a = summary_of(0.01, counting(1, 50))
  expect a.combine(Summary<Int>.new(each(0.02, 0.010000001))) fails CombineError.larger_error
  expect a.combine(highest_first(counting(1, each(2, 1000)))) fails CombineError.different_order
  expect a.count == 50 and a.quantile(0.5) == 25
}

test "a refusal leaves both summaries as they were" {
  var summary = summary_of(0.01, counting(1, 150))
  for other in [summary_of(0.02, counting(1, 150)), highest_first(counting(1, 150)), full_of(7)] {
    before = (summary.snapshot(), other.snapshot())
    expect summary.combine(other) fails _
    expect (summary.snapshot(), other.snapshot()) == before
  }
}

test "a different order shows in a value that's still waiting" {
  var summary = Summary<Int>.new(0.01)
  other = highest_first(List.filled(100, 7) + [8])
  expect summary.combine(other) fails CombineError.different_order
}

test "the receiver's own order is the one that's followed" {
  var summary = highest_first([1, 5, 3])
  summary.combine(highest_first([2, 4]))
  expect summary.partition(5) == [5, 4, 3, 2] and summary.rank(2) == 3
}

fn is_not_above(a: F64, b: F64) -> Bool { not (b < a) }

test "a NaN that another summary let in is refused" {
  var careless = Summary<F64>.ordered_by(0.1, is_not_above), summary = summary_of(0.1, [1.0])
  careless.add(F64.nan())
  expect summary.combine(careless) fails CombineError.different_order
  expect summary.count == 1 and summary.max() == 1.0
}

test "durations can be combined, though they can't be written as JSON" {
  var summary = summary_of(0.01, [5ms, 1s])
  summary.combine(summary_of(0.01, [20ms]))
  expect summary.quantiles([0, 0.5, 1]) == [5ms, 20ms, 1s]
}
