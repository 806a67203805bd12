// Makes one summary stand for the streams of two.

part of quantiles

// Why one summary can't take in another.
pub type CombineError = larger_error | different_order | count_too_large

CombineError is Shown {
  fn text(self) -> Text {
    match self {
      :larger_error => "the other summary has a larger error than this one"
      :different_order => "the other summary's values don't follow this one's order"
      :count_too_large => "the two summaries have more than 2^56 values between them"
    }
  }
}

// Takes in another summary, so that this one stands for both streams. The two have to use the same
// order, which can only be checked on the values that the other holds. One that's refused leaves
// this summary as it was.
//
// Memory keeps to its limit if the other's error is at most half of this one's.
pub fn Summary.combine(edit self, other: Summary<T>) fails CombineError {
  spec before = old self
  spec total = before.stream().size + other.stream().size
  spec is_allowed = other.error <= before.error and total <= Size.largest()

  claim (fails :larger_error) == (other.error > before.error)
  claim if fails :count_too_large { total > Size.largest() }
  claim if before.has_order_of(other) and @order.is_consistent() { succeeds == is_allowed }
  claim if fails or other.stream().size == 0 { identical(self, before) }
  claim if succeeds { is_allowed and @count == total }
  claim if succeeds and before.has_order_of(other) {
    identical(@stream(), before.stream() + other.stream())
  }

  claim @error == before.error and @has_order_of(before)
  claim @held() <= before.held() + other.held()

  if other.error > @error { fail :larger_error }
  theirs = other.all_samples()
  proof true_samples_follow(
    theirs,
    other.stream(),
    gap_limit(other.error, other.count),
    other.order,
  )
  if not are_comparable(theirs, @order) or not are_in_order(theirs, @order) {
    fail :different_order
  }

  if other.count > Size.largest() - @count { fail :count_too_large }

  // Ending the waiting batch early would change later answers.
  if other.count == 0 { return }

  spec their = @source_for(other, theirs)
  proof @source_fits(other, theirs)
  proof gaps_add_up(@error, @count, other.error, other.count)
  @take_in(theirs, other.count, proof_only(their))
}

// Joins another summary's samples with this one's and its waiting batch, and drops those that are
// no longer needed.
fn Summary.take_in(edit self, theirs: [Sample<T>], added: Size, their: ProofOnly<Source<T>>) {
  spec our = Source { stream: (old self).stream(), widest_gap: gap_limit(old @error, old @count) }

  proved require added == their.stream.size and @count + added <= Size.largest()
  proved require is_ranked(theirs, added, their.widest_gap) and @order.can_compare(their.stream)
  proved require if @order.is_consistent() { describes(theirs, their.stream, @order) }
  proved require gap_limit(@error, @count) + their.widest_gap - 1
    <= gap_limit(@error, @count + added)

  claim identical(@stream(), our.stream + their.stream)
  claim @error == old @error and identical(@order, old @order)
  claim @held() <= (old self).held() + theirs.size

  var samples = interleaved(@all_samples(), theirs, @order, proof_only(our), their)
  spec joined = samples
  batch_size = batch_size_for(@error)
  batches_before = (@count - @pending.size) / batch_size

  @pending.clear()
  @count += added
  @sampled = proof_only(History { values: our.stream + their.stream })
  @only_added = proof_only(false)
  widest_gap = widest_gap_for(@error, @count)

  // The samples age as if the other's values had all been added just now, and then the batches
  // that they'd fill had passed. The other's gaps use up at most half of the room that those
  // batches make, if it has half the error, so older samples still have more room than younger.
  promote_through(edit samples, batches_before, @count / batch_size)
  spec aged = samples
  proof same_bounds(joined, aged, @count, our.widest_gap + their.widest_gap - 1, widest_gap)
  proof survivors_stay_true(joined, aged, @sampled.values, @order)

  @samples = compressed(samples, widest_gap)
  proof survivors_stay_true(aged, @samples, @sampled.values, @order)
  proof dropping_keeps_bands_and_room(aged, @samples, @count / batch_size, widest_gap)
  @samples.shrink_to_fit()  // There's room for all of the other's, which may be far more.
}
