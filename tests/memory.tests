// Checks that memory grows only with the logarithm of the count.
import quantiles { RankError, Summary }
import sim
import ./streams { Arrival, stream_of }

// Greenwald and Khanna's bound is 5.5 batches of samples for each time that the stream doubles.
// These tests allow only one, so that they notice a loss long before it breaks that bound.
pub fn room_for(count: Int, batch_size: Int) -> Int {
  doublings = F64(max(count / batch_size, 1)).log2().to_int() else panic("it's finite")
  batch_size * (doublings + 3)
}

test "memory stays logarithmic, whatever the arrival order" {
  batch_size = each(2, 10, 100)
  var summary = Summary<Int>.new(RankError.units(1_000_000_000 / batch_size))
  for value in stream_of(each(Arrival.all), 100_000) {
    summary.add(value)
    expect summary.retained() <= room_for(summary.count, batch_size)
  }
}

// The other tests of memory believe `retained`. This one weighs a copy of the whole summary, with
// values so heavy that nothing else in it adds up to one more.
test "retained counts every value that the summary holds" {
  value_bytes = 1 << 12
  var summary = Summary<(Int, List<u8>)>.new(0.1), copies = List<Summary<(Int, List<u8>)>>()
  copies.reserve(1)
  for value in stream_of(each(Arrival.shuffled, :inward, :constant), 300) {
    summary.add((value, List.filled(value_bytes, u8(0))))
    bytes = sim.bytes_allocated(() => copies.push(copy summary))
    expect bytes / value_bytes == summary.retained()
    copies.clear()
  }
}
