// Why a summary's gaps are narrow enough after it takes in another.

part of quantiles

// Each tolerance is rounded down, so the two add up to no more than that of the whole.
proof fn gaps_add_up(error: RankError, count: Size, other_error: RankError, other_count: Size) {
  require other_error <= error
  claim gap_limit(error, count) + gap_limit(other_error, other_count) - 1
    <= gap_limit(error, count + other_count)
}

// Whether samples are ranked doesn't depend on their bands, and holds for any wider limit.
proof fn same_bounds<T: Owned>(
  before: [Sample<T>],
  after: [Sample<T>],
  count: Int,
  old_gap: Int,
  new_gap: Int,
) {
  require is_ranked(before, count, old_gap), old_gap <= new_gap, after.size == before.size
  require every i, sample in after {
    sample.min_rank == before[i].min_rank and sample.max_rank == before[i].max_rank
  }

  claim is_ranked(after, count, new_gap)
}
