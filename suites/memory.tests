// Checks that memory grows only with the logarithm of the count. The adversary who can see the
// samples needs private fields, so its tests are in quantiles.tests.
import quantiles { RankError, Sample, Snapshot, Summary }
import random
import sim
import ./helpers { Arrival, room_for, stream_of, summary_of }

test "memory stays logarithmic, whatever the arrival order" {
  batch_size = each(2, 10, 100)
  var summary = Summary<Int>.new(RankError.units(1_000_000_000 / batch_size))
  for value in stream_of(each(Arrival.all), 100_000) {
    summary.add(value)
    expect summary.retained() <= room_for(summary.count, batch_size)
  }
}

test "memory stays logarithmic when summaries with half the error are taken in, between adds" {
  batch_size = each(2, 50)
  half = RankError.units(500_000_000 / batch_size)
  stream = stream_of(each(Arrival.all), 40_000)
  largest_part = each(3, 200, 5_000)
  var summary = Summary<Int>.new(RankError.units(1_000_000_000 / batch_size)), rng = random.new(1)
  while summary.count < stream.size {
    part = stream[summary.count..].first_items(rng.between(1, largest_part))
    if rng.chance(0.3) {
      for value in part { summary.add(value) }
    } else {
      summary.combine(summary_of(half, part))
    }

    expect summary.retained() <= room_for(summary.count, batch_size)
  }
}

test "a summary that has grown doesn't pass that on to one with twice its error" {
  var grown = Summary<Int>.new(0.01), summary = Summary<Int>.new(0.02)
  for part in stream_of(:shuffled, 10_000).chunks(100) { grown.combine(summary_of(0.01, part)) }
  expect grown.retained() > room_for(grown.count, 100)

  summary.combine(grown)
  expect summary.retained() <= room_for(summary.count, 50)
}

// At twice the error, a sample's bounds take up at most half of a gap. So of any three that are
// left, the first and the last are more than the tolerance apart. That's far below the limit.
fn expect_small_after_doubling(take summary: Summary<Int>) {
  summary.change_error(RankError.units(2 * summary.error.units))
  expect summary.retained() <= 2 * Int(1_000_000_000).ceil_div(summary.error.units) + 2
}

test "twice the error leaves few values at once, even after growing by combining" {
  error: RankError = each(0.01, 0.07, 0.49)
  stream = stream_of(each(Arrival.all), 10_050)
  expect_small_after_doubling(summary_of(error, stream))

  var grown = Summary<Int>.new(error)
  for part in stream.chunks(100) { grown.combine(summary_of(error, part)) }
  expect_small_after_doubling(grown)

  for _ in 0..5 { grown.combine(grown) }
  expect_small_after_doubling(grown)
}

test "twice the error leaves few values, whatever bands a snapshot gave them" (bands: List<u8>) {
  samples = List.filled_by(bands.size, i => Sample<Int> {
    value: i,
    min_rank: i + 1,
    max_rank: i + 1,
    band: Int(bands[i]) % 60,
  })

  snapshot = Snapshot { version: 1, error: 0.25, count: samples.size, samples, pending: [] }
  expect_small_after_doubling(Summary<Int>.restore(snapshot))
}

test "memory stays logarithmic after a change of error, whatever the arrival order" {
  (from, changed_at): (RankError, Int) = each((0.001, 9_999), (0.019, 9_999), (0.1, 9))
  stream = stream_of(each(Arrival.all), 60_000)
  var summary = summary_of(from, stream[..changed_at])
  summary.change_error(0.02)
  for value in stream[changed_at..] {
    summary.add(value)
    expect summary.retained() <= room_for(summary.count, 50)
  }
}

test "memory stays logarithmic if the error changes so often that no batch is finished" {
  var summary = Summary<Int>.new(0.05)
  for i, value in stream_of(each(Arrival.all), 20_000) {
    summary.add(value)
    if i % 7 == 0 {
      summary.change_error(RankError.units(summary.error.units + 1))
    }

    expect summary.retained() <= room_for(summary.count, 20)
  }
}

// The other tests of memory believe `retained`. This one weighs a copy of the whole summary, with
// values so heavy that nothing else in it adds up to one more.
test "retained counts every value that the summary holds" {
  value_bytes = 1 << 12
  var summary = Summary<(Int, List<u8>)>.new(0.1), copies = List<Summary<(Int, List<u8>)>>()
  copies.reserve(1)
  for value in stream_of(each(Arrival.shuffled, :inward, :constant), 300) {
    summary.add((value, List.filled(value_bytes, u8(0))))
    bytes = sim.bytes_allocated(() => copies.push(copy summary))
    expect bytes / value_bytes == summary.retained()
    copies.clear()
  }
}
