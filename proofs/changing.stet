// Why some changes of error are never refused.

part of quantiles

// Samples still fit a tolerance that's no smaller, and fit any if there's one for every rank.
proof fn close_enough_for<T: Owned>(
  error: RankError,
  samples: [Sample<T>],
  count: Size,
  old_error: RankError,
) {
  spec old_gap = gap_limit(old_error, count)
  spec new_gap = gap_limit(error, count)

  require is_ranked(samples, count, old_gap)

  claim if error >= old_error { new_gap >= old_gap }
  claim if new_gap >= old_gap or samples.size == count { is_ranked(samples, count, new_gap) }

  if samples.size == count {
    prove every i in 0..samples.size {
      samples[i].min_rank == i + 1 and samples[i].max_rank == i + 1
    } by {
      // The samples before this one need all the lower ranks, and those after it all the higher.
      ranks_outrun_positions(samples, old_gap, 0, i)
      ranks_outrun_positions(samples, old_gap, i, samples.size - 1)
    }
  }
}

proof fn ranks_outrun_positions<T: Owned>(
  samples: [Sample<T>],
  widest_gap: Int,
  from: Int,
  to: Int,
) {
  require sampling.starts_well(samples, widest_gap), 0 <= from <= to < samples.size

  claim samples[to].min_rank - samples[from].min_rank >= to - from
  claim samples[to].max_rank - samples[from].max_rank >= to - from
  decreases to - from

  if from < to { ranks_outrun_positions(samples, widest_gap, from, to - 1) }
}
