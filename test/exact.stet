// The large summary that fleet.stet and changes_of_error.stet start from. This isn't a script.
import quantiles { Summary }

// With the smallest error, a summary holds every value. These are 0 to size - 1, scattered.
pub fn exact_summary(size: Int) -> Summary<Int> {
  var summary = Summary<Int>.new(0.000000001)
  for i in 0..size { summary.add((i *% 0x2545_f491_4f6c_dd1d) & (size - 1)) }
  summary
}
