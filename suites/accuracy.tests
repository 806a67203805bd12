// Compares a summary's answers with those that come from sorting the whole stream.
import quantiles { PartCount, RankError, Summary }
import ./helpers { Arrival, Percent, billion, error_of, expect_accurate, expect_near, stream_of }

test "every answer is within the error, after every value" (percent: Percent, stream: List<i8>) {
  var summary = Summary<i8>.new(error_of(percent))
  for i, value in stream {
    summary.add(value)
    expect_accurate(summary, stream[..i + 1], [-128, -1, 0, 1, 127])
  }
}

test "every answer is within the error for texts" (percent: Percent, stream: List<Text>) {
  var summary = Summary<Text>.new(error_of(percent))
  for value in stream { summary.add(value) }
  expect_accurate(summary, stream, ["", "m"])
}

test "every answer is within the error for any floats" (percent: Percent, offered: List<F64>) {
  var summary = Summary<F64>.new(error_of(percent))
  for value in offered {
    summary.add(value) catch _ { expect value.is_nan() }
  }

  expect_accurate(summary, offered.filter(value => not value.is_nan()), [-0.0, F64.infinity()])
}

test "every answer is within the error for every stream of six values from 0 to 3" {
  error: RankError = each(0.2, 0.34, 0.5)
  for code in 0..1 << 12 {
    stream = List.filled_by(6, i => (code >> (2 * i)) & 3)
    var summary = Summary<Int>.new(error)
    for value in stream { summary.add(value) }
    expect_accurate(summary, stream, [4])
  }
}

test "every answer is within the error for long streams, whatever the arrival order" {
  stream = stream_of(each(Arrival.all), 4_000)
  var summary = Summary<Int>.new(each(0.3, 0.03, 0.002))
  for i, value in stream {
    summary.add(value)
    if i % 999 == 0 {
      expect_accurate(summary, stream[..i + 1], [-(1 << 50), 1 << 50])
    }
  }
}

fn has_no_later_decade(a: Int, b: Int) -> Bool { a / 10 <= b / 10 }

test "values that tie without being equal share a range of ranks" {
  stream = stream_of(:shuffled, 2_000).map(value => value % 1000)
  var summary = Summary<Int>.ordered_by(0.02, has_no_later_decade)
  for value in stream { summary.add(value) }

  decades = stream.map(value => value / 10).sorted()
  for i, cut in summary.partition(50) else [] {
    expect stream.has(cut)
    expect_near(decades, cut / 10, i + 1, 50, 40)
    expect (summary.rank(cut) - decades.count(decade => decade < cut / 10)).abs() <= 40
  }
}

fn part_sizes(values: [Int], cuts: [Int]) -> List<Int> {
  var sizes = List.filled(cuts.size + 1, 0)
  for value in values { sizes[cuts.partition_point(cut => cut < value)] += 1 }
  sizes
}

test "with distinct values, no part is far from an equal share" {
  stream = stream_of(each(Arrival.ascending, :inward, :bit_reversed), 10_000)
  var summary = Summary<Int>.new(0.005)
  for value in stream { summary.add(value) }

  cuts = summary.partition(8) else panic("the stream isn't empty")
  sizes = part_sizes(stream, cuts)
  expect sizes.size == 8 and sizes.all(size => (size - 1250).abs() <= 2 * 50)
}

test "with distinct values, a part is within twice the tolerance of its share" (
  percent: Percent,
  parts: Percent,
  offered: List<Int>,
) {
  stream = Set.of(offered).keys()
  var summary = Summary<Int>.new(RankError.units(percent * billion / 1000))
  for value in stream { summary.add(value) }

  slack = 2 * (stream.size * percent / 1000)
  cuts = summary.partition(parts) else []
  for size in part_sizes(stream, cuts) {
    expect stream.size / parts - slack <= size <= stream.size.ceil_div(parts) + slack
  }
}

data Version { major: u8, label: Text }

Version is Ordered

test "every answer is within the error for records" (stream: List<Version>) {
  var summary = Summary<Version>.new(0.25)
  for value in stream { summary.add(value) }
  expect_accurate(summary, stream, [Version { major: 1, label: "" }])
}

test "every answer is within the error for durations" {
  stream = stream_of(:shuffled, 1_000).map(value => Duration.from_ms(value % 5_000))
  var summary = Summary<Duration>.new(0.05)
  for value in stream { summary.add(value) }
  expect_accurate(summary, stream, [0s, 1h])
}

// As in rock, paper, scissors, this goes round in a circle.
fn loses_or_draws(a: u8, b: u8) -> Bool { (Int(b) - Int(a)).floor_mod(3) <= 1 }

test "an inconsistent order still gives only values from the stream" (stream: List<u8>) {
  var summary = Summary<u8>.ordered_by(0.3, loses_or_draws)
  for value in stream {
    summary.add(value)
    expect 0 <= summary.rank(value) <= summary.count
    cuts = summary.partition(5) else panic("the stream isn't empty")
    expect cuts.all(cut => stream.has(cut))
  }
}

// The claims start from a RankError, so they can't see one that's looser than the caller's float.
fn expect_loosest_error_within(chosen: F64) {
  if RankError.near(chosen) is some(error) {
    expect F64(error.units) / 1e9 <= chosen < F64(error.units + 1) / 1e9
  } else {
    expect not (1e-9 <= chosen < 1.0)
  }
}

test "a float becomes the loosest error that's within it" (any_float: F64, a: u32, b: u32) {
  expect_loosest_error_within(any_float)

  // Few floats are in range, so these are made to be, or to be just outside it.
  expect_loosest_error_within(F64(min(a, b)) / F64(max(a, b)))
  expect_loosest_error_within(F64(a) / 1e9)
  expect_loosest_error_within(F64(a) / 1e10)
  expect_loosest_error_within(1.0 - F64(a) / 1e10)
}

// Does what the README tells a caller who doesn't want empty parts. Values tie in their decade.
fn without_empty_parts(summary: Summary<Int>, parts: PartCount) -> List<Int> {
  highest = summary.max() else panic("the stream isn't empty")
  var cuts = summary.partition(parts) else panic("the stream isn't empty")
  cuts.dedup_by(cut => cut / 10)
  cuts.retain(cut => cut / 10 != highest / 10)
  cuts
}

fn expect_no_empty_decades(stream: [Int], error: RankError, parts: PartCount) {
  var summary = Summary<Int>.ordered_by(error, has_no_later_decade)
  for value in stream { summary.add(value) }
  cuts = without_empty_parts(summary, parts)
  expect not part_sizes(stream.map(value => value / 10), cuts.map(cut => cut / 10)).has(0)
}

test "the README's way leaves no empty part after the maximum, or between cuts that tie" {
  expect_no_empty_decades(each([10, 50, 50, 50, 50, 50], [10, 51, 52, 53, 54, 90]), 0.01, 3)
}

test "the README's way leaves no empty part" (
  percent: Percent,
  parts: Percent,
  first: u8,
  rest: List<u8>,
) {
  stream = ([first] + rest).map(value => Int(value))
  expect_no_empty_decades(stream, error_of(percent), parts)
}
