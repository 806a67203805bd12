// Changes a summary's error.

part of quantiles

// The failure for a change to an error that the summary's answers couldn't keep to.
pub data ErrorTooSmall {}

ErrorTooSmall is Shown {
  fn text(self) -> Text {
    "the summary has already dropped values that so small an error needs"
  }
}

// Gives the summary a new error, which covers the values that it already has too. A larger one is
// always accepted, and lets it drop samples. A smaller one is refused if it has already dropped too
// many, and that leaves the summary as it was.
pub fn Summary.change_error(edit self, error: RankError) fails ErrorTooSmall {
  spec before = old self

  claim if error < before.error {
    succeeds == is_ranked(before.all_samples(), before.count, gap_limit(error, before.count))
  }

  claim if allowed_error(error, before.count) >= before.tolerance() { succeeds }
  claim if error >= before.error or before.held() == before.count { succeeds }
  claim if succeeds { @error == error }
  claim if fails or error == before.error { identical(self, before) }
  claim identical(@stream(), before.stream()) and @has_order_of(before)
  claim @held() <= before.held()

  // Ending the waiting batch early would change later answers.
  if error == @error { return }

  samples = @all_samples()
  proof close_enough_for(error, samples, @count, @error)
  if not ranks_fit(samples, @count, widest_gap_for(error, @count)) { fail ErrorTooSmall {} }
  @start_again(samples, error)
}

// The bands count batches of the old size, so the samples start again in a new summary. There
// they're all the same age, and no band keeps one from being dropped.
//
// Inside `change_error`, this would take a longer search than importers get for some types.
fn Summary.start_again(edit self, samples: [Sample<T>], error: RankError) {
  proved require @is_covered_by(samples) and is_ranked(samples, @count, gap_limit(error, @count))

  claim @error == error and identical(@stream(), (old self).stream()) and @has_order_of(old self)
  claim @held() <= samples.size

  spec source = Source { stream: @stream(), widest_gap: gap_limit(error, @count) }
  var changed = Summary.ordered_by(error, @order.at_most)
  changed.take_in(samples, @count, proof_only(source))
  self = changed
}
