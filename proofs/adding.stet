// What each whole batch does to a summary's limits.

part of quantiles

// The facts that limit how many samples there are, when they stand for this many values.
spec fn can_stay_few<T: Owned>(samples: [Sample<T>], error: RankError, count: Int) -> Bool {
  batch_size = values_per_rank(error)
  are_well_kept(samples, count, count / batch_size, batch_size, gap_limit(error, count))
}

proof fn a_batch_widens_gaps(error: RankError, before: Int) {
  spec batch_size = values_per_rank(error)
  spec after = before + batch_size

  require before >= 0

  claim after % batch_size == before % batch_size and after / batch_size == before / batch_size + 1
  claim gap_limit(error, after) >= gap_limit(error, before) + 2
}

proof fn Summary.holds_few_samples(self) {
  spec batch_size = values_per_rank(@error)
  spec allowed = allowed_error(@error, @count)

  require @was_only_added_to()

  claim @samples.size <= 6 * batch_size * (allowed.bit_width() + 1)

  // The pending values can only have raised the error that's allowed.
  sampled = @sampled.values.size
  allowed_before = allowed_error(@error, sampled)
  samples_are_few(@samples, sampled, sampled / batch_size, batch_size, allowed_before)
}
