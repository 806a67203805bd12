// Adds values to a summary. They wait in a batch, which joins the samples once it's whole.

part of quantiles

// The failure for adding to a summary whose count is at its limit.
pub data CountTooLarge {}

CountTooLarge is Shown {
  fn text(self) -> Text {
    "the summary already has 2^56 values, which is all that it can count"
  }
}

// Adds a value to the stream. One that's refused leaves the summary as it was.
pub fn Summary.add(edit self, take value: T) fails Incomparable | CountTooLarge {
  spec is_comparable = (old self).order.at_most(old value, old value)

  claim (fails Incomparable) == not is_comparable
  claim (fails CountTooLarge) == (is_comparable and (old self).stream().size == 1 << 56)
  claim if fails { identical(self, old self) }
  claim if succeeds { identical(@stream(), (old self).stream() + [old value]) }
  claim @error == old @error and identical(@order, old @order)
  claim @was_only_added_to() == (old self).was_only_added_to()

  if not @order.at_most(value, value) { fail Incomparable {} }
  if @count == Size.largest() { fail CountTooLarge {} }

  batch_size = batch_size_for(@error)
  if @pending.size + 1 < batch_size {
    @pending.push(value)
    @count += 1
  } else {
    @finish_batch(value, batch_size)
  }
}

// Adds a batch's last value, merges the batch into the samples, and drops the samples that are no
// longer needed.
fn Summary.finish_batch(edit self, take value: T, batch_size: Int) {
  proved require @order.at_most(value, value)
  proved require batch_size == values_per_rank(@error) and batch_size == @pending.size + 1
  require batch_size > 0

  claim identical(@stream(), (old self).stream() + [old value])
  claim @error == old @error and identical(@order, old @order)
  claim @was_only_added_to() == (old self).was_only_added_to()

  @pending.push(value)
  @count += 1
  batch_number = @count / batch_size
  widest_gap = widest_gap_for(@error, @count)

  sampled = @sampled
  spec arrived = @pending
  spec old_count = sampled.values.size
  spec old_gap = gap_limit(@error, old_count)
  proof a_batch_widens_gaps(@error, old_count)
  @sampled = proof_only(History { values: @sampled.values + @pending })

  promote(edit @samples, batch_number)
  spec aged = @samples
  proof survivors_stay_true(old @samples, aged, sampled.values, @order)
  proof aging_keeps_bands_and_room(old @samples, aged, batch_number, old_gap)

  @order.sort(edit @pending)
  samples = merged(replace(edit @samples, []), @pending, @order, sampled, proof_only(old_gap))
  proof reordering_keeps_truth(samples, sampled.values, @pending, arrived, @order)
  proof merging_keeps_bands_and_room(aged, samples, batch_number, old_gap, widest_gap)
  proof if @only_added {
    a_batch_stays_light(old @samples, aged, samples, old_count, batch_number, batch_size)
  }

  prove is_ranked(samples, @count, widest_gap)

  // The merged samples are true of the whole stream.
  prove if @order.is_consistent() { describes(samples, @sampled.values, @order) }
  spec uncompressed = samples
  @samples = compressed(samples, widest_gap)

  // Dropping some leaves the rest true, and keeps what the bound on memory needs.
  proof survivors_stay_true(uncompressed, @samples, @sampled.values, @order)
  proof dropping_keeps_bands_and_room(uncompressed, @samples, batch_number, widest_gap)
  proof if @only_added {
    survivors_stay_light(uncompressed, @samples, @count, batch_number, batch_size)
  }

  @pending.clear()
}
