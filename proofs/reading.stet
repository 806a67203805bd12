// Why the answers that are read from a list of samples are accurate.

part of samples

pub proof fn nearest_is_close<T: Owned>(
  samples: [Sample<T>],
  count: Int,
  allowed: Int,
  rank: Int,
  at: Int,
) {
  require is_ranked(samples, count, 2 * allowed + 1),
    1 <= rank <= count,
    is_nearest(samples, rank, at)

  claim rank - allowed <= samples[at].min_rank and samples[at].max_rank <= rank + allowed
  claim if rank == 1 { samples[at].max_rank == 1 }
  claim if rank == count { samples[at].min_rank == count }
}

// A value that's above the sample before samples[next], but not above that one, is in their gap.
proof fn count_below_is_in_gap<T: Owned + Copy>(
  samples: [Sample<T>],
  seen: [T],
  value: T,
  next: Int,
  order: Order<T>,
) {
  require order.is_consistent(), describes(samples, seen, order)
  require 0 <= next <= samples.size
  require next == 0 or not order.at_most(value, samples[next - 1].value)
  require next == samples.size or order.at_most(value, samples[next].value)

  claim 0 <= order.count_below(seen, value) <= seen.size
  claim next == 0 or order.count_below(seen, value) >= samples[next - 1].min_rank
  claim next == samples.size or order.count_below(seen, value) < samples[next].max_rank

  if next > 0 {
    order.below_includes_lower(seen, samples[next - 1].value, value)
  }

  if next < samples.size { order.counts_rise(seen, value, samples[next].value) }
}

pub proof fn nearest_rises<T: Owned + Copy>(
  samples: [Sample<T>],
  stream: [T],
  widest_gap: Int,
  order: Order<T>,
  low_rank: Int,
  high_rank: Int,
) {
  require is_ranked(samples, stream.size, widest_gap),
    describes(samples, stream, order),
    low_rank <= high_rank

  claim every low in 0..samples.size {
    every high in 0..samples.size {
      if is_nearest(samples, low_rank, low) and is_nearest(samples, high_rank, high) {
        order.at_most(samples[low].value, samples[high].value)
      }
    }
  }
}
