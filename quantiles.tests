import ./suites/helpers { counting, room_for, summary_of }

test "an empty summary has no quantiles or cuts, and nothing below any value" {
  summary = Summary<Int>.new(0.01)
  expect summary.count == 0 and summary.min() is none and summary.max() is none
  expect summary.quantile(0.5) is none and summary.quantiles([0.5]) is none
  expect summary.partition(each(1, 4)) is none and summary.rank(3) == 0
}

test "one value is every quantile" {
  summary = summary_of(each(0.000000001, 0.5, 0.999999999), [7])
  expect summary.quantiles([0, 0.000000001, 0.5, 1]) == [7, 7, 7, 7]
}

test "a quantile is rounded up to a whole rank" {
  summary = summary_of(0.01, [4, 2, 1, 3])
  expect summary.quantiles([0, 0.25, 0.250000001, 0.5, 0.75, 0.76, 1]) == [1, 1, 2, 2, 3, 4, 4]
}

test "percentiles of 1 to 100 aren't thrown off by binary fractions" {
  summary = summary_of(0.001, List.filled_by(100, i => 100 - i))
  expect summary.quantiles([0.99, 0.07, 0.57, 0.07]) == [99, 7, 57, 7]
  expect summary.quantile(Fraction.near(0.07) else panic("in range")) == 7
}

test "a rank counts the values that are strictly below" {
  summary = summary_of(0.01, [20, 10, 20, 30, 20])
  expect [5, 10, 15, 20, 25, 30, 35].map(value => summary.rank(value)) == [0, 0, 1, 1, 4, 4, 5]
}

test "each part ends with its cut" {
  summary = summary_of<Text>(0.01, ["f", "a", "d", "b", "e", "c"])
  expect summary.partition(1) == []
  expect summary.partition(3) == ["b", "d"]
  expect summary.partition(4) == ["b", "c", "e"]
}

test "a cut is at an exact share, which a fraction with nine places may miss" {
  summary = summary_of(0.01, [1, 2, 3])
  expect summary.quantile(0.666666667) == 3 and summary.quantile(0.666666666) == 2
  expect summary.partition(3) == [1, 2]
}

test "asking for no quantiles gives an empty list, unless the summary is empty" {
  expect summary_of(0.01, [1, 2, 3]).quantiles([]) == []
  expect Summary<Int>.new(0.01).quantiles([]) is none
}

test "cuts repeat when a value fills several parts, or there are more parts than values" {
  expect summary_of(0.01, [1, 5, 5, 5, 5, 5, 5, 9]).partition(4) == [5, 5, 5]
  expect summary_of(0.01, [1, 2]).partition(5) == [1, 1, 2, 2]
}

test "a number of parts is from one to a million" {
  expect PartCount.of(each(1, 1_000_000)) is not none
  expect PartCount.of(each(0, 1_000_001, 1_000_000_000_000)) is none

  cuts = try summary_of(0.01, List.filled_by(50, i => i + 1)).partition(1_000_000)
  expect cuts.size == 999_999 and cuts[0] == 1 and cuts[499_999] == 25 and cuts.last() == 50
}

test "an error or a fraction that's out of range is refused where it's made" {
  expect Fraction.near(each(-0.1, 1.1, F64.nan())) is none
  expect RankError.near(each(0.0, 1e-10, 1.0)) is none
  expect RankError.near(0.01) == 0.01
}

test "a fraction is rounded to the nearest nine places, and an error is rounded down" {
  expect Fraction.near(1.0 / 3.0) == 0.333333333 and RankError.near(1.0 / 3.0) == 0.333333333
  expect Fraction.near(2.0 / 3.0) == 0.666666667 and RankError.near(2.0 / 3.0) == 0.666666666
  expect Fraction.near(-4e-10) == 0 and Fraction.near(1.0 + 4e-10) == 1
  expect RankError.near(6e-10) is none and RankError.near(1.0 - 4e-10) == 0.999999999
  expect Fraction.near(each(F64.infinity(), -F64.infinity(), 1e300)) is none
}

test "an error that's given as a float isn't exceeded" {
  // Of ten values, this is just less than one rank.
  error = RankError.near(0.0999999996) else panic("in range")
  summary = summary_of(error, List.filled_by(10, i => i))
  for value in 0..10 { expect summary.rank(value) == value }
}

test "a NaN is refused and changes nothing, while infinities are ordinary values" {
  var summary = summary_of(0.25, [2.0, F64.infinity(), -F64.infinity()])
  expect summary.add(F64.nan()) fails Incomparable {}
  expect summary.rank(F64.nan()) fails Incomparable {}
  expect summary.count == 3
  expect summary.quantiles([0, 0.5, 1]) == [-F64.infinity(), 2.0, F64.infinity()]
}

test "a NaN inside a value is refused too" {
  var summary = Summary<(Int, F64)>.new(0.1)
  expect summary.add((1, F64.nan())) fails Incomparable {}
}

fn is_no_longer(a: Text, b: Text) -> Bool { a.size <= b.size }

test "a caller can bring an order of their own" {
  var summary = Summary<Text>.ordered_by(0.1, is_no_longer)
  for word in ["alpha", "pi", "eta"] { summary.add(word) }
  expect summary.min() == "pi" and summary.quantile(0.5) == "eta" and summary.max() == "alpha"
}

fn is_shorter(a: Text, b: Text) -> Bool { a.size < b.size }

test "a comparison that uses < by mistake is caught at the first value" {
  var summary = Summary<Text>.ordered_by(0.1, is_shorter)
  expect summary.add("pi") fails Incomparable {}
}

test "a long stream is kept in a few samples" {
  summary = summary_of(0.01, List.filled_by(100_000, i => i))
  expect summary.count == 100_000 and summary.tolerance() == 1000 and summary.retained() < 200
}

// The rest of these tests use a summary's private fields. The other tests of memory are in
// suites/memory.tests.

test "asking questions doesn't change later answers" (stream: List<i8>) {
  var asked = Summary<i8>.new(0.2)
  for value in stream {
    asked.add(value)
    _ = asked.partition(3)
  }

  expect asked.samples == summary_of(0.2, stream).samples
}

type Aim = widest_gap | narrowest_gap | before_the_youngest | after_the_oldest | every_gap

// Returns the position of the sample that an adversary puts its next value just after.
fn target(aim: Aim, samples: [Sample<Int>], turn: Int) -> Int {
  gaps = List.filled_by(samples.size - 1, i => samples[i + 1].max_rank - samples[i].min_rank)
  found = match aim {
    :widest_gap => gaps.find_max_by(gap => gap)
    :narrowest_gap => gaps.find_min_by(gap => gap)
    :before_the_youngest => samples[1..].find_min_by(sample => sample.band)
    :after_the_oldest => samples[..gaps.size].find_max_by(sample => sample.band)
    :every_gap => some(turn % gaps.size)
  }

  found else panic("there are two samples")
}

// Returns the values that an adversary sends in one turn.
fn aimed_values(edit summary: Summary<Int>, aim: Aim, turn: Int, size: Size) -> List<Int> {
  // Only their order matters, so the samples' values are spread out to leave room in each gap.
  for i, edit sample in summary.samples { sample.value = 1000 * i }
  List.filled_by(size, i => 1000 * target(aim, summary.samples, turn * size + i) + i + 1)
}

// The adversary's victim has an error of about 0.05, and starts with one batch.
const victim_batch = 20

fn victim() -> Summary<Int> { summary_of(0.05, counting(0, victim_batch)) }

fn add_aimed_batch(edit summary: Summary<Int>, aim: Aim, turn: Int) {
  for value in aimed_values(edit summary, aim, turn, victim_batch) {
    summary.add(value)
    expect summary.retained() <= room_for(summary.count, victim_batch)
  }
}

test "memory stays logarithmic against an adversary who can see the samples" {
  aim = each(Aim.all)
  var summary = victim()
  for turn in 1..4096 { add_aimed_batch(edit summary, aim, turn) }
}

test "memory stays logarithmic against an adversary who sends summaries with half the error" {
  aim = each(Aim.all)

  // At these sizes the other's gaps are the widest that they can be, or it has none.
  size = each(7, 40, 120)
  var summary = victim()
  for turn in 1..1024 {
    values = aimed_values(edit summary, aim, turn, size)
    summary.combine(summary_of(0.025, values))
    expect summary.retained() <= room_for(summary.count, victim_batch)
  }
}

test "memory stays logarithmic against an adversary who also raises the error a little" {
  aim = each(Aim.all)
  turns_per_change = each(1, 300)
  var summary = victim()
  for turn in 1..1024 {
    add_aimed_batch(edit summary, aim, turn)
    if turn % turns_per_change == 0 {
      summary.change_error(RankError.units(summary.error.units + 1))
    }
  }
}

test "the samples age by as many batches as a summary that's taken in would fill" {
  var summary = summary_of(0.1, List.filled_by(10, i => i))
  summary.combine(summary_of(0.05, List.filled_by(10 * 511, i => i)))
  expect 1 << summary.samples[0].band == 512
}

test "the samples age by one step with each batch" {
  batches = each(1, 2, 4, 8, 512)
  summary = summary_of(0.1, List.filled_by(10 * batches, i => i))
  expect 1 << summary.samples[0].band == batches
  expect summary.samples.last()?.band == 0
}
