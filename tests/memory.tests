// Checks that memory grows only with the logarithm of the count.
import quantiles { RankError, Summary }
import ./streams { Arrival, stream_of }

// Greenwald and Khanna's bound is 5.5 batches of samples for each time that the stream doubles.
// These tests allow only one, so that they notice a loss long before it breaks that bound.
pub fn room_for(count: Int, batch_size: Int) -> Int {
  doublings = F64(max(count / batch_size, 1)).log2().to_int() else panic("it's finite")
  batch_size * (doublings + 3)
}

test "memory stays logarithmic, whatever the arrival order" {
  batch_size = each(2, 10, 100)
  var summary = Summary<Int>.new(RankError.units(1_000_000_000 / batch_size))
  for value in stream_of(each(Arrival.all), 100_000) {
    summary.add(value)
    expect summary.retained() <= room_for(summary.count, batch_size)
  }
}
