// What each whole batch does to a summary's limits.

part of quantiles

proof fn a_batch_widens_gaps(error: RankError, before: Int) {
  spec batch_size = values_per_rank(error)
  spec after = before + batch_size

  require before >= 0, before % batch_size == 0

  claim after % batch_size == 0 and after / batch_size == before / batch_size + 1
  claim gap_limit(error, after) >= gap_limit(error, before) + 2
}
