// Adds values to a summary. They wait in a batch, which joins the samples once it's whole.

part of quantiles

// The failure for adding to a summary whose count is at its limit.
pub data CountTooLarge {}

CountTooLarge is Shown {
  fn text(self) -> Text {
    "the summary already has 2^56 values, which is all that it can count"
  }
}

// Adds a value to the stream. One that's refused leaves the summary as it was.
pub fn Summary.add(edit self, take value: T) fails Incomparable | CountTooLarge {
  spec is_comparable = (old self).order.at_most(old value, old value)

  claim (fails Incomparable) == not is_comparable
  claim (fails CountTooLarge) == (is_comparable and (old self).stream().size == 1 << 56)
  claim if fails { identical(self, old self) }
  claim if succeeds { identical(@stream(), (old self).stream() + [old value]) }
  claim @error == old @error and identical(@order, old @order)
  claim @was_only_added_to() == (old self).was_only_added_to()

  if not @order.at_most(value, value) { fail Incomparable {} }
  if @count == Size.largest() { fail CountTooLarge {} }

  batch_size = batch_size_for(@error)
  if @pending.size + 1 < batch_size {
    @pending.push(value)
    @count += 1
  } else {
    @finish_batch(value, batch_size)
  }
}

// Adds a batch's last value, and moves the whole batch into the samples.
fn Summary.finish_batch(edit self, take value: T, batch_size: Int) {
  proved require @order.at_most(value, value)
  proved require batch_size == values_per_rank(@error) and batch_size == @pending.size + 1
  require batch_size > 0

  claim identical(@stream(), (old self).stream() + [old value])
  claim @error == old @error and identical(@order, old @order)
  claim @was_only_added_to() == (old self).was_only_added_to()

  @pending.push(value)
  @count += 1
  batch_number = @count / batch_size
  widest_gap = widest_gap_for(@error, @count)

  // These are only for the proof.
  sampled = @sampled
  spec arrived = @pending
  spec old_count = sampled.values.size
  spec old_gap = gap_limit(@error, old_count)
  @sampled = proof_only(History { values: @sampled.values + @pending })

  // Age the samples, sort the batch, merge the two, and drop what's no longer needed.
  promote(edit @samples, batch_number)
  spec aged = @samples
  @order.sort(edit @pending)
  samples = merged(replace(edit @samples, []), @pending, @order, sampled, proof_only(old_gap))
  spec joined = samples
  @samples = compressed(samples, widest_gap)

  proof {
    // Aging and sorting change no bounds, and merging widens no gap.
    a_batch_widens_gaps(@error, old_count)
    survivors_stay_true(old @samples, aged, sampled.values, @order)
    reordering_keeps_truth(joined, sampled.values, @pending, arrived, @order)
    prove is_ranked(joined, @count, widest_gap)

    // The merged samples are true of the whole stream, and dropping some leaves the rest true.
    prove if @order.is_consistent() { describes(joined, @sampled.values, @order) }
    survivors_stay_true(joined, @samples, @sampled.values, @order)

    // Each step keeps what the bound on memory needs.
    aging_keeps_bands_and_room(old @samples, aged, batch_number, old_gap)
    merging_keeps_bands_and_room(aged, joined, batch_number, old_gap, widest_gap)
    dropping_keeps_bands_and_room(joined, @samples, batch_number, widest_gap)
    if @only_added {
      a_batch_stays_light(old @samples, aged, joined, old_count, batch_number, batch_size)
      survivors_stay_light(joined, @samples, @count, batch_number, batch_size)
    }
  }

  @pending.clear()
}
