// A Greenwald-Khanna summary, which answers quantile, rank and partition queries about a stream
// that's too long to keep.

pub module

part adding, combining, changing, saving
part proofs/adding, proofs/combining, proofs/changing, proofs/rising

import json { Json }
import ./bands {
  a_batch_stays_light, aging_keeps_bands, aging_keeps_room, have_bands, newcomers_have_bands,
  survivors_have_bands, are_well_kept, newcomers_have_room, samples_are_few, survivors_have_room,
  survivors_stay_light,
}
import ./interleaving { Source, interleaved }
import ./compression { compressed, promote, promote_through, survivors_stay_true }
import ./order { History, Order, appears_in }
import ./samples as sampling {
  are_comparable, are_in_order, ranks_fit, a_stand_in_fits, follow, is_held, stand_in,
  true_samples_follow, describes, estimate_below, reordering_keeps_truth, is_ranked, merged,
  nearest, nearest_is_close, nearest_rises, is_nearest,
}

// Fractions are decimal, so that 0.07 of 100 values is exactly 7.
pub type Billionths = Decimal(9)

// A share of the stream, such as 0.99 for the 99th percentile.
pub type Fraction = Billionths where 0 <= it <= 1

// How far off an answer's rank may be, as a share of the count. It can't be 0, since exact answers
// need the whole stream.
pub type RankError = Billionths where 0 < it < 1

// Each part takes a cut, so the upper limit keeps a number from outside from filling the memory.
pub type PartCount = Size where 1 <= it <= 1_000_000

// A value in a snapshot, with the lowest and highest rank that it may have, and its band of age.
pub type Sample<T: Owned> = sampling.Sample<T>

// The units that make up a Fraction of 1.
const whole = 1_000_000_000

// Rounds a float to the nearest nine places. Returns none if that isn't from 0 to 1.
pub fn Fraction.near(number: F64) -> Fraction? {
  Fraction.of(try Billionths.from_float(number, :half_even))
}

// Rounds a float down to nine places, so that answers stay within the error that was asked for.
// Returns none if that isn't between 0 and 1.
pub fn RankError.near(number: F64) -> RankError? {
  RankError.of(try Billionths.from_float(number, :floor))
}

// The failure for a value that has no place in the order, since it isn't at most itself.
pub data Incomparable {}

Incomparable is Shown {
  fn text(self) -> Text {
    "the value can't be ordered: it holds a NaN, or the comparison uses < in place of <="
  }
}

pub type Summary<T: Owned + Copy> {
  pub readonly error: RankError,
  // How many values have been added, here or to a summary that this one took in.
  pub readonly count: Size,
  order: Order<T>,
  samples: List<Sample<T>>,
  // The latest values, as they came. They join the samples once there's a whole batch.
  pending: List<T>,
  // All the values before those. Only the claims read this, and it takes no memory.
  sampled: ProofOnly<History<T>>,
  // This is false once the summary has been restored, taken in another's values or changed error.
  only_added: ProofOnly<Bool>,
}
  claim @count == @sampled.values.size + @pending.size
  claim is_ranked(@samples, @sampled.values.size, gap_limit(@error, @sampled.values.size))
  claim @order.can_compare(@sampled.values) and @order.can_compare(@pending)
  claim if @order.is_consistent() { describes(@samples, @sampled.values, @order) }
  claim have_bands(@samples)

  // The bound on memory follows from these.
  claim @pending.size < values_per_rank(@error)
  claim if @only_added { @sampled.values.size % values_per_rank(@error) == 0 }
  claim if @only_added { can_stay_few(@samples, @error, @sampled.values.size) }

// Returns an empty summary that orders values as `<` does.
pub fn Summary.new<T: Owned + Copy + Ordered>(error: RankError) -> Summary<T> {
  claim never panics
  claim terminates
  claim result.stream().size == 0 and result.error == error and result.order.is_consistent()
  claim result.was_only_added_to()
  claim every a: T {
    every b: T { result.order.at_most(a, b) == (a <= b) }
  }

  Summary.ordered_by(error, natural_order)
}

fn natural_order<T: Ordered>(a: T, b: T) -> Bool { a <= b }

// Returns an empty summary with an order of your own. `at_most(a, b)` is like `a <= b`: it's true
// if a comes before b or ties with it. That's how a NaN can be told from a tie, and refused.
pub fn Summary.ordered_by(error: RankError, take at_most: fn(T, T) -> Bool) -> Summary<T> {
  claim never panics
  claim terminates
  claim result.stream().size == 0
    and result.error == error
    and identical(result.order.at_most, old at_most)
  claim result.was_only_added_to()

  Summary {
    error,
    count: 0,
    order: Order { at_most },
    samples: [],
    pending: [],
    sampled: proof_only(History { values: [] }),
    only_added: proof_only(true),
  }
}

// Returns how many ranks an answer may be off by, which is the error times the count, rounded down.
pub fn Summary.tolerance(self) -> Int {
  claim result == allowed_error(@error, @stream().size)

  tolerance_of(@error, @count)
}

fn tolerance_of(error: RankError, count: Size) -> Int {
  claim result == allowed_error(error, count)

  count.mul_div(error.units, whole, :floor) else never
}

// Returns how many values the summary holds, which is what its memory depends on.
pub fn Summary.retained(self) -> Int {
  claim result == @samples.size + @pending.size
  claim if @was_only_added_to() { result < memory_limit(@error, @stream().size) }

  proof if @only_added { @holds_few_samples() }
  @samples.size + @pending.size
}

// Returns the value that a fraction of the stream is at or below, or none if the stream is empty.
// Each call takes a pass over the summary, so use `quantiles` to ask for many.
pub fn Summary.quantile(self, fraction: Fraction) -> T? {
  claim (result is none) == (@stream().size == 0)
  claim if result is some(value) { @is_quantile(value, fraction.units, 1_000_000_000) }
  claim if result is some(value) { @is_answer(value, fraction.units, 1_000_000_000) }

  if @count == 0 { return none }
  @value_at(@all_samples(), fraction.units, whole)
}

// Returns the quantile for each fraction, or none if the stream is empty.
pub fn Summary.quantiles(self, fractions: [Fraction]) -> List<T>? {
  claim (result is none) == (@stream().size == 0)
  claim if result is some(values) {
    values.size == fractions.size
      and every i, value in values { @is_quantile(value, fractions[i].units, 1_000_000_000) }
  }

  claim if result is some(values) {
    every i, value in values { @is_answer(value, fractions[i].units, 1_000_000_000) }
  }

  claim if result is some(values) and @order.is_consistent() {
    every i, low in fractions {
      every j, high in fractions {
        if low <= high { @order.at_most(values[i], values[j]) }
      }
    }
  }

  if @count == 0 { return none }
  samples = @all_samples()
  values = fractions.map(fraction => @value_at(samples, fraction.units, whole))
  proof @quantiles_rise(samples, fractions, values)
  values
}

// Returns the exact minimum, or none if the stream is empty.
pub fn Summary.min(self) -> T? {
  claim (result is none) == (@stream().size == 0)
  claim if result is some(value) and @order.is_consistent() {
    appears_in(@stream(), value) and every other in @stream() { @order.at_most(value, other) }
  }

  if @count == 0 { return none }
  if @samples.is_empty() { return @order.lowest(@pending[0], @pending) }

  first = @samples[0].value
  proof @order.ends_are_extreme(@sampled.values, first)
  @order.lowest(first, @pending)
}

// Returns the exact maximum, or none if the stream is empty.
pub fn Summary.max(self) -> T? {
  claim (result is none) == (@stream().size == 0)
  claim if result is some(value) and @order.is_consistent() {
    appears_in(@stream(), value) and every other in @stream() { @order.at_most(other, value) }
  }

  if @count == 0 { return none }
  if @samples.is_empty() { return @order.highest(@pending[0], @pending) }

  last = @samples[@samples.size - 1].value
  proof @order.ends_are_extreme(@sampled.values, last)
  @order.highest(last, @pending)
}

// Returns roughly how many values are strictly below this one, which needn't be in the stream.
pub fn Summary.rank(self, value: T) -> Int fails Incomparable {
  claim fails == not @order.at_most(value, value)
  claim if succeeds { 0 <= result <= @stream().size }
  claim if succeeds and @order.is_consistent() {
    (result - @order.count_below(@stream(), value)).abs() <= allowed_error(@error, @stream().size)
  }

  if not @order.at_most(value, value) { fail Incomparable {} }
  spec allowed = allowed_error(@error, @sampled.values.size)

  // The pending values are counted exactly, so all of the error is the samples'.
  proof @order.counts_add_up(@sampled.values, @pending, value)
  estimate_below(@samples, value, @order, @sampled, proof_only(allowed))
    + @pending.count(other => not @order.at_most(value, other))
}

// Returns the `parts - 1` values that cut the stream into equally populated parts, in order, or
// none if the stream is empty. A part ends with its cut. A value that fills more than one part may
// be several cuts, and the parts between those are empty. So is a part after the maximum.
pub fn Summary.partition(self, parts: PartCount) -> List<T>? {
  claim (result is none) == (@stream().size == 0)
  claim if result is some(cuts) {
    cuts.size == parts - 1 and every i, cut in cuts { @is_quantile(cut, i + 1, parts) }
  }

  claim if result is some(cuts) {
    every i, cut in cuts { @is_answer(cut, i + 1, parts) }
  }

  claim if result is some(cuts) and @order.is_consistent() { @order.is_sorted(cuts) }

  if @count == 0 { return none }
  samples = @all_samples()
  cuts = List.filled_by(parts - 1, index => @value_at(samples, index + 1, parts))
  proof @cuts_rise(samples, parts, cuts)
  cuts
}

// Returns samples that cover the pending values too. It works on copies, so that asking a question
// never changes a later answer.
fn Summary.all_samples(self) -> List<Sample<T>> {
  claim @is_covered_by(result)
  claim result.size == @samples.size + @pending.size and have_bands(result)

  var batch = copy @pending
  @order.sort(edit batch)
  samples = merged(@samples, batch, @order, @sampled, proof_only(gap_limit(@error, @count)))
  proof reordering_keeps_truth(samples, @sampled.values, batch, @pending, @order)
  samples
}

// Returns the value that's `part / parts` of the way through the stream.
fn Summary.value_at(self, samples: [Sample<T>], part: Int, parts: Int) -> T {
  proved require @count > 0 and @is_covered_by(samples)
  require 0 <= part <= parts, parts >= 1

  claim @is_quantile(result, part, parts)
  claim is_read_from(samples, exact_rank(part, parts, @count), result)

  rank = rank_at(part, parts, @count)
  at = nearest(samples, rank)

  // No gap is wider than twice the error, so the nearest sample's bounds are within it.
  proof nearest_is_close(samples, @count, allowed_error(@error, @count), rank, at)
  proof if @order.is_consistent() { @order.ends_are_extreme(@stream(), samples[at].value) }
  samples[at].value
}

// Returns the lowest rank that has `part / parts` of the values at or below it.
fn rank_at(part: Int, parts: Int, count: Size) -> Size {
  require 0 <= part <= parts, parts >= 1

  claim result == exact_rank(part, parts, count)
  claim if count > 0 { 1 <= result <= count }
  claim if part == 0 { result == 1 }
  claim if part == parts and count > 0 { result == count }

  max(count.mul_div(part, parts, :ceiling) else never, 1)
}

// The claims above are written in terms of these definitions, which are never compiled.

// Every value that has been added or taken in, as it came. For the values that came from a
// snapshot, or from a summary with another order, it has a stand-in that fits their samples.
pub spec fn Summary.stream(self) -> [T] { @sampled.values + @pending }

// What `retained` returns.
pub spec fn Summary.held(self) -> Int { @samples.size + @pending.size }

pub spec fn Summary.was_only_added_to(self) -> Bool { @only_added }
pub spec fn Summary.has_order_of(self, other: Summary<T>) -> Bool { identical(@order, other.order) }

// The error times the count, rounded down.
pub spec fn allowed_error(error: RankError, count: Int) -> Int {
  count * error.units / 1_000_000_000
}

// How many more values it takes to allow one more rank of error, which is 1 / error, rounded up.
pub spec fn values_per_rank(error: RankError) -> Int {
  claim result >= 2

  Int(1_000_000_000).ceil_div(error.units)
}

// A summary holds fewer values than this. `bit_width` is the base-2 logarithm, rounded down,
// plus 1.
pub spec fn memory_limit(error: RankError, count: Size) -> Int {
  values_per_rank(error) * (6 * allowed_error(error, count).bit_width() + 7)
}

// An answer is off by at most half of a gap between samples, so this is the widest that one can be.
spec fn gap_limit(error: RankError, count: Int) -> Int { 2 * allowed_error(error, count) + 1 }

// Where sorting would find the value that's `part / parts` of the way through, counting from 1.
pub spec fn exact_rank(part: Int, parts: Int, count: Int) -> Int {
  if parts < 1 { 1 } else { max((count * part).ceil_div(parts), 1) }
}

// The value is in the stream, and sorting could put it within the error of the exact rank. At
// either end, there's no error.
pub spec fn Summary.is_quantile(self, value: T, part: Int, parts: Int) -> Bool {
  stream = @stream()
  rank = exact_rank(part, parts, stream.size)
  allowed = allowed_error(@error, stream.size)
  if @order.is_consistent() {
    @order.lies_within(stream, value, rank - allowed, rank + allowed)
      and (part != 0 or every other in stream { @order.at_most(value, other) })
      and (part != parts or every other in stream { @order.at_most(other, value) })
  }
}

spec fn Summary.is_covered_by(self, samples: [Sample<T>]) -> Bool {
  is_ranked(samples, @count, gap_limit(@error, @count))
    and if @order.is_consistent() { describes(samples, @stream(), @order) }
}

// The value is the one that this summary gives for that point in the stream.
pub spec fn Summary.is_answer(self, value: T, part: Int, parts: Int) -> Bool {
  is_read_from(@all_samples(), exact_rank(part, parts, @count), value)
}

spec fn is_read_from<T: Owned + Copy>(samples: [Sample<T>], rank: Int, value: T) -> Bool {
  any at in 0..samples.size {
    is_nearest(samples, rank, at) and identical(samples[at].value, value)
  }
}

pub proof fn Summary.higher_quantile_is_never_lower(self, low: Fraction, high: Fraction) {
  spec applies = @order.is_consistent() and low <= high

  claim if applies and @quantile(low) is some(a) and @quantile(high) is some(b) {
    @order.at_most(a, b)
  }

  // Both calls read the same samples.
  if applies and @quantile(low) is some(a) and @quantile(high) is some(b) {
    @answers_rise(a, b, low.units, high.units, 1_000_000_000)
  }
}
