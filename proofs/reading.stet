// Why the answers that are read from a list of samples are accurate.

part of samples

pub proof fn nearest_is_close<T: Owned>(
  samples: [Sample<T>],
  count: Int,
  allowed: Int,
  rank: Int,
  at: Int,
) {
  require is_ranked(samples, count, 2 * allowed + 1),
    1 <= rank <= count,
    is_nearest(samples, rank, at)

  claim rank - allowed <= samples[at].min_rank and samples[at].max_rank <= rank + allowed
  claim if rank == 1 { samples[at].max_rank == 1 }
  claim if rank == count { samples[at].min_rank == count }
}
