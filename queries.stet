// Answers questions about the stream. None of them changes the summary.

part of quantiles

// Returns the value that a fraction of the stream is at or below, or none if the stream is empty.
// Each call takes a pass over the summary, so use `quantiles` to ask for many.
pub fn Summary.quantile(self, fraction: Fraction) -> T? {
  claim (result is none) == (@stream().size == 0)
  claim if result is some(value) { @is_quantile(value, fraction.units, 1_000_000_000) }
  claim if result is some(value) { @is_answer(value, fraction.units, 1_000_000_000) }

  if @count == 0 { return none }
  @value_at(@all_samples(), fraction.units, whole)
}

// Returns the quantile for each fraction, or none if the stream is empty.
pub fn Summary.quantiles(self, fractions: [Fraction]) -> List<T>? {
  claim (result is none) == (@stream().size == 0)
  claim if result is some(values) {
    values.size == fractions.size
      and every i, value in values { @is_quantile(value, fractions[i].units, 1_000_000_000) }
  }

  claim if result is some(values) {
    every i, value in values { @is_answer(value, fractions[i].units, 1_000_000_000) }
  }

  claim if result is some(values) and @order.is_consistent() {
    every i, low in fractions {
      every j, high in fractions {
        if low <= high { @order.at_most(values[i], values[j]) }
      }
    }
  }

  if @count == 0 { return none }
  samples = @all_samples()
  values = fractions.map(fraction => @value_at(samples, fraction.units, whole))
  proof @quantiles_rise(samples, fractions, values)
  values
}

// Returns the exact minimum, or none if the stream is empty.
pub fn Summary.min(self) -> T? {
  claim (result is none) == (@stream().size == 0)
  claim if result is some(value) and @order.is_consistent() {
    appears_in(@stream(), value) and every other in @stream() { @order.at_most(value, other) }
  }

  if @count == 0 { return none }
  if @samples.is_empty() { return @order.lowest(@pending[0], @pending) }

  first = @samples[0].value
  proof @order.ends_are_extreme(@sampled.values, first)
  @order.lowest(first, @pending)
}

// Returns the exact maximum, or none if the stream is empty.
pub fn Summary.max(self) -> T? {
  claim (result is none) == (@stream().size == 0)
  claim if result is some(value) and @order.is_consistent() {
    appears_in(@stream(), value) and every other in @stream() { @order.at_most(other, value) }
  }

  if @count == 0 { return none }
  if @samples.is_empty() { return @order.highest(@pending[0], @pending) }

  last = @samples[@samples.size - 1].value
  proof @order.ends_are_extreme(@sampled.values, last)
  @order.highest(last, @pending)
}

// Returns roughly how many values are strictly below this one, which needn't be in the stream.
pub fn Summary.rank(self, value: T) -> Int fails Incomparable {
  claim fails == not @order.at_most(value, value)
  claim if succeeds { 0 <= result <= @stream().size }
  claim if succeeds and @order.is_consistent() {
    (result - @order.count_below(@stream(), value)).abs() <= allowed_error(@error, @stream().size)
  }

  if not @order.at_most(value, value) { fail Incomparable {} }
  spec allowed = allowed_error(@error, @sampled.values.size)

  // The pending values are counted exactly, so all of the error is the samples'.
  proof @order.counts_add_up(@sampled.values, @pending, value)
  estimate_below(@samples, value, @order, @sampled, proof_only(allowed))
    + @pending.count(other => not @order.at_most(value, other))
}

// Returns the `parts - 1` values that cut the stream into equally populated parts, in order, or
// none if the stream is empty. A part ends with its cut. A value that fills more than one part may
// be several cuts, and the parts between those are empty. So is a part after the maximum.
pub fn Summary.partition(self, parts: PartCount) -> List<T>? {
  claim (result is none) == (@stream().size == 0)
  claim if result is some(cuts) {
    cuts.size == parts - 1 and every i, cut in cuts { @is_quantile(cut, i + 1, parts) }
  }

  claim if result is some(cuts) {
    every i, cut in cuts { @is_answer(cut, i + 1, parts) }
  }

  claim if result is some(cuts) and @order.is_consistent() { @order.is_sorted(cuts) }

  if @count == 0 { return none }
  samples = @all_samples()
  cuts = List.filled_by(parts - 1, index => @value_at(samples, index + 1, parts))
  proof @cuts_rise(samples, parts, cuts)
  cuts
}

// Returns samples that cover the pending values too. It works on copies, so that asking a question
// never changes a later answer.
fn Summary.all_samples(self) -> List<Sample<T>> {
  claim @is_covered_by(result)
  claim result.size == @samples.size + @pending.size and have_bands(result)

  var batch = copy @pending
  @order.sort(edit batch)
  samples = merged(@samples, batch, @order, @sampled, proof_only(gap_limit(@error, @count)))
  proof reordering_keeps_truth(samples, @sampled.values, batch, @pending, @order)
  samples
}

// Returns the value that's `part / parts` of the way through the stream.
fn Summary.value_at(self, samples: [Sample<T>], part: Int, parts: Int) -> T {
  proved require @count > 0 and @is_covered_by(samples)
  require 0 <= part <= parts, parts >= 1

  claim @is_quantile(result, part, parts)
  claim is_read_from(samples, exact_rank(part, parts, @count), result)

  rank = rank_at(part, parts, @count)
  at = nearest(samples, rank)

  // No gap is wider than twice the error, so the nearest sample's bounds are within it.
  proof nearest_is_close(samples, @count, allowed_error(@error, @count), rank, at)
  proof if @order.is_consistent() { @order.ends_are_extreme(@stream(), samples[at].value) }
  samples[at].value
}

// Returns the lowest rank that has `part / parts` of the values at or below it.
fn rank_at(part: Int, parts: Int, count: Size) -> Size {
  require 0 <= part <= parts, parts >= 1

  claim result == exact_rank(part, parts, count)
  claim if count > 0 { 1 <= result <= count }
  claim if part == 0 { result == 1 }
  claim if part == parts and count > 0 { result == count }

  max(count.mul_div(part, parts, :ceiling) else never, 1)
}

pub proof fn Summary.higher_quantile_is_never_lower(self, low: Fraction, high: Fraction) {
  spec applies = @order.is_consistent() and low <= high

  claim if applies and @quantile(low) is some(a) and @quantile(high) is some(b) {
    @order.at_most(a, b)
  }

  // Both calls read the same samples.
  if applies and @quantile(low) is some(a) and @quantile(high) is some(b) {
    @answers_rise(a, b, low.units, high.units, 1_000_000_000)
  }
}
