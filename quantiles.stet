// A Greenwald-Khanna summary, which answers quantile, rank and partition queries about a stream
// that's too long to keep.

pub module

part saving, proofs/batches, proofs/changing, proofs/combining, proofs/rising

import json { Json }
import ./bands {
  a_batch_stays_light, aging_keeps_bands, aging_keeps_room, have_bands, newcomers_have_bands,
  survivors_have_bands, are_well_kept, newcomers_have_room, samples_are_few, survivors_have_room,
  survivors_stay_light,
}
import ./interleaving { Source, interleaved }
import ./compression { compressed, promote, promote_through, survivors_stay_true }
import ./order { History, Order, appears_in }
import ./samples as sampling {
  are_comparable, are_in_order, ranks_fit, a_stand_in_fits, follow, is_held, stand_in,
  true_samples_follow, describes, estimate_below, reordering_keeps_truth, is_ranked, merged,
  nearest, nearest_is_close, nearest_rises, is_nearest,
}

// Fractions are decimal, so that 0.07 of 100 values is exactly 7.
pub type Billionths = Decimal(9)

// A share of the stream, such as 0.99 for the 99th percentile.
pub type Fraction = Billionths where 0 <= it <= 1

// How far off an answer's rank may be, as a share of the count. It can't be 0, since exact answers
// need the whole stream.
pub type RankError = Billionths where 0 < it < 1

// Each part takes a cut, so the upper limit keeps a number from outside from filling the memory.
pub type PartCount = Size where 1 <= it <= 1_000_000

// A value in a snapshot, with the lowest and highest rank that it may have, and its band of age.
pub type Sample<T: Owned> = sampling.Sample<T>

// The units that make up a Fraction of 1.
const whole = 1_000_000_000

// Rounds a float to the nearest nine places. Returns none if that isn't from 0 to 1.
pub fn Fraction.near(number: F64) -> Fraction? {
  Fraction.of(try Billionths.from_float(number, :half_even))
}

// Rounds a float down to nine places, so that answers stay within the error that was asked for.
// Returns none if that isn't between 0 and 1.
pub fn RankError.near(number: F64) -> RankError? {
  RankError.of(try Billionths.from_float(number, :floor))
}

// The failure for a value that has no place in the order, since it isn't at most itself.
pub data Incomparable {}

Incomparable is Shown {
  fn text(self) -> Text {
    "the value can't be ordered: it holds a NaN, or the comparison uses < in place of <="
  }
}

// The failure for adding to a summary whose count is at its limit.
pub data CountTooLarge {}

CountTooLarge is Shown {
  fn text(self) -> Text {
    "the summary already has 2^56 values, which is all that it can count"
  }
}

// Why one summary can't take in another.
pub type CombineError = larger_error | different_order | count_too_large

CombineError is Shown {
  fn text(self) -> Text {
    match self {
      :larger_error => "the other summary has a larger error than this one"
      :different_order => "the other summary's values don't follow this one's order"
      :count_too_large => "the two summaries have more than 2^56 values between them"
    }
  }
}

// The failure for a change to an error that the summary's answers couldn't keep to.
pub data ErrorTooSmall {}

ErrorTooSmall is Shown {
  fn text(self) -> Text {
    "the summary has already dropped values that so small an error needs"
  }
}

pub type Summary<T: Owned + Copy> {
  pub readonly error: RankError,
  // How many values have been added, here or to a summary that this one took in.
  pub readonly count: Size,
  order: Order<T>,
  samples: List<Sample<T>>,
  // The latest values, as they came. They join the samples once there's a whole batch.
  pending: List<T>,
  // All the values before those. Only the claims read this, and it takes no memory.
  sampled: ProofOnly<History<T>>,
  // This is false once the summary has been restored, taken in another's values or changed error.
  only_added: ProofOnly<Bool>,
}
  claim @count == @sampled.values.size + @pending.size
  claim is_ranked(@samples, @sampled.values.size, gap_limit(@error, @sampled.values.size))
  claim @order.can_compare(@sampled.values) and @order.can_compare(@pending)
  claim if @order.is_consistent() { describes(@samples, @sampled.values, @order) }
  claim have_bands(@samples)

  // The bound on memory follows from these.
  claim @pending.size < values_per_rank(@error)
  claim if @only_added { @sampled.values.size % values_per_rank(@error) == 0 }
  claim if @only_added { can_stay_few(@samples, @error, @sampled.values.size) }

// Returns an empty summary that orders values as `<` does.
pub fn Summary.new<T: Owned + Copy + Ordered>(error: RankError) -> Summary<T> {
  claim never panics
  claim terminates
  claim result.stream().size == 0 and result.error == error and result.order.is_consistent()
  claim result.was_only_added_to()
  claim every a: T {
    every b: T { result.order.at_most(a, b) == (a <= b) }
  }

  Summary.ordered_by(error, natural_order)
}

fn natural_order<T: Ordered>(a: T, b: T) -> Bool { a <= b }

// Returns an empty summary with an order of your own. `at_most(a, b)` is like `a <= b`: it's true
// if a comes before b or ties with it. That's how a NaN can be told from a tie, and refused.
pub fn Summary.ordered_by(error: RankError, take at_most: fn(T, T) -> Bool) -> Summary<T> {
  claim never panics
  claim terminates
  claim result.stream().size == 0
    and result.error == error
    and identical(result.order.at_most, old at_most)
  claim result.was_only_added_to()

  Summary {
    error,
    count: 0,
    order: Order { at_most },
    samples: [],
    pending: [],
    sampled: proof_only(History { values: [] }),
    only_added: proof_only(true),
  }
}

// Adds a value to the stream. One that's refused leaves the summary as it was.
pub fn Summary.add(edit self, take value: T) fails Incomparable | CountTooLarge {
  spec is_comparable = (old self).order.at_most(old value, old value)

  claim (fails Incomparable) == not is_comparable
  claim (fails CountTooLarge) == (is_comparable and (old self).stream().size == 1 << 56)
  claim if fails { identical(self, old self) }
  claim if succeeds { identical(@stream(), (old self).stream() + [old value]) }
  claim @error == old @error and identical(@order, old @order)
  claim @was_only_added_to() == (old self).was_only_added_to()

  if not @order.at_most(value, value) { fail Incomparable {} }
  if @count == Size.largest() { fail CountTooLarge {} }

  // A batch is just enough values to allow one more rank of error.
  batch_size = whole.ceil_div(@error.units)
  if @pending.size + 1 < batch_size {
    @pending.push(value)
    @count += 1
  } else {
    @finish_batch(value, batch_size)
  }
}

// Adds a batch's last value, merges the batch into the samples, and drops the samples that are no
// longer needed.
fn Summary.finish_batch(edit self, take value: T, batch_size: Int) {
  proved require @order.at_most(value, value)
  proved require batch_size == values_per_rank(@error) and batch_size == @pending.size + 1
  require batch_size > 0

  claim identical(@stream(), (old self).stream() + [old value])
  claim @error == old @error and identical(@order, old @order)
  claim @was_only_added_to() == (old self).was_only_added_to()

  @pending.push(value)
  @count += 1
  batch_number = @count / batch_size
  widest_gap = 2 * tolerance_of(@error, @count) + 1

  sampled = @sampled
  spec arrived = @pending
  spec old_count = sampled.values.size
  spec old_gap = gap_limit(@error, old_count)
  proof a_batch_widens_gaps(@error, old_count)
  @sampled = proof_only(History { values: @sampled.values + @pending })

  promote(edit @samples, batch_number)
  spec aged = @samples
  proof survivors_stay_true(old @samples, aged, sampled.values, @order)
  proof aging_keeps_bands(old @samples, aged, batch_number)
  proof if @only_added { aging_keeps_room(old @samples, aged, batch_number, old_gap) }

  @order.sort(edit @pending)
  samples = merged(replace(edit @samples, []), @pending, @order, sampled, proof_only(old_gap))
  proof reordering_keeps_truth(samples, sampled.values, @pending, arrived, @order)
  proof newcomers_have_bands(aged, samples, old_gap)
  proof if @only_added {
    newcomers_have_room(aged, samples, batch_number, old_gap, widest_gap)
    a_batch_stays_light(old @samples, aged, samples, old_count, batch_number, batch_size, old_gap)
  }

  prove is_ranked(samples, @count, widest_gap)

  // The merged samples are true of the whole stream.
  prove if @order.is_consistent() { describes(samples, @sampled.values, @order) }
  spec uncompressed = samples
  @samples = compressed(samples, widest_gap)

  // Dropping some leaves the rest true, and keeps what the bound on memory needs.
  proof survivors_stay_true(uncompressed, @samples, @sampled.values, @order)
  proof survivors_have_bands(uncompressed, @samples)
  proof if @only_added {
    survivors_have_room(uncompressed, @samples, batch_number, widest_gap)
    survivors_stay_light(uncompressed, @samples, @count, batch_number, batch_size)
  }

  @pending.clear()
}

// Takes in another summary, so that this one stands for both streams. The two have to use the same
// order, which can only be checked on the values that the other holds. One that's refused leaves
// this summary as it was.
//
// Memory keeps to its limit if the other's error is at most half of this one's.
pub fn Summary.combine(edit self, other: Summary<T>) fails CombineError {
  spec before = old self
  spec total = before.stream().size + other.stream().size
  spec is_allowed = other.error <= before.error and total <= Size.largest()

  claim (fails :larger_error) == (other.error > before.error)
  claim if fails :count_too_large { total > Size.largest() }
  claim if before.has_order_of(other) and @order.is_consistent() { succeeds == is_allowed }
  claim if fails or other.stream().size == 0 { identical(self, before) }
  claim if succeeds { is_allowed and @count == total }
  claim if succeeds and before.has_order_of(other) {
    identical(@stream(), before.stream() + other.stream())
  }

  claim @error == before.error and @has_order_of(before)
  claim @held() <= before.held() + other.held()

  if other.error > @error { fail :larger_error }
  theirs = other.all_samples()
  proof true_samples_follow(
    theirs,
    other.stream(),
    gap_limit(other.error, other.count),
    other.order,
  )
  if not are_comparable(theirs, @order) or not are_in_order(theirs, @order) {
    fail :different_order
  }

  if other.count > Size.largest() - @count { fail :count_too_large }

  // Ending the waiting batch early would change later answers.
  if other.count == 0 { return }

  spec their = @source_for(other, theirs)
  proof @source_fits(other, theirs)
  proof gaps_add_up(@error, @count, other.error, other.count)
  @take_in(theirs, other.count, proof_only(their))
}

// Gives the summary a new error, which covers the values that it already has too. A larger one is
// always accepted, and lets it drop samples. A smaller one is refused if it has already dropped too
// many, and that leaves the summary as it was.
pub fn Summary.change_error(edit self, error: RankError) fails ErrorTooSmall {
  spec before = old self

  claim if error < before.error {
    succeeds == is_ranked(before.all_samples(), before.count, gap_limit(error, before.count))
  }

  claim if allowed_error(error, before.count) >= before.tolerance() { succeeds }
  claim if error >= before.error or before.held() == before.count { succeeds }
  claim if succeeds { @error == error }
  claim if fails or error == before.error { identical(self, before) }
  claim identical(@stream(), before.stream()) and @has_order_of(before)
  claim @held() <= before.held()

  // Ending the waiting batch early would change later answers.
  if error == @error { return }

  samples = @all_samples()
  proof close_enough_for(error, samples, @count, @error)
  if not ranks_fit(samples, @count, 2 * tolerance_of(error, @count) + 1) { fail ErrorTooSmall {} }
  @start_again(samples, error)
}

// The bands count batches of the old size, so the samples start again in a new summary. There
// they're all the same age, and no band keeps one from being dropped.
//
// Inside `change_error`, this would take a longer search than importers get for some types.
fn Summary.start_again(edit self, samples: [Sample<T>], error: RankError) {
  proved require @is_covered_by(samples) and is_ranked(samples, @count, gap_limit(error, @count))

  claim @error == error and identical(@stream(), (old self).stream()) and @has_order_of(old self)
  claim @held() <= samples.size

  spec source = Source { stream: @stream(), widest_gap: gap_limit(error, @count) }
  var changed = Summary.ordered_by(error, @order.at_most)
  changed.take_in(samples, @count, proof_only(source))
  self = changed
}

// Joins another summary's samples with this one's and its waiting batch, and drops those that are
// no longer needed.
fn Summary.take_in(edit self, theirs: [Sample<T>], added: Size, their: ProofOnly<Source<T>>) {
  spec our = Source { stream: (old self).stream(), widest_gap: gap_limit(old @error, old @count) }

  proved require added == their.stream.size and @count + added <= Size.largest()
  proved require is_ranked(theirs, added, their.widest_gap) and @order.can_compare(their.stream)
  proved require if @order.is_consistent() { describes(theirs, their.stream, @order) }
  proved require gap_limit(@error, @count) + their.widest_gap - 1
    <= gap_limit(@error, @count + added)

  claim identical(@stream(), our.stream + their.stream)
  claim @error == old @error and identical(@order, old @order)
  claim @held() <= (old self).held() + theirs.size

  var samples = interleaved(@all_samples(), theirs, @order, proof_only(our), their)
  spec joined = samples
  batch_size = whole.ceil_div(@error.units)
  batches_before = (@count - @pending.size) / batch_size

  @pending.clear()
  @count += added
  @sampled = proof_only(History { values: our.stream + their.stream })
  @only_added = proof_only(false)
  widest_gap = 2 * tolerance_of(@error, @count) + 1

  // The samples age as if the other's values had all been added just now, and then the batches
  // that they'd fill had passed. The other's gaps use up at most half of the room that those
  // batches make, if it has half the error, so older samples still have more room than younger.
  promote_through(edit samples, batches_before, @count / batch_size)
  spec aged = samples
  proof same_bounds(joined, aged, @count, our.widest_gap + their.widest_gap - 1, widest_gap)
  proof survivors_stay_true(joined, aged, @sampled.values, @order)

  @samples = compressed(samples, widest_gap)
  proof survivors_stay_true(aged, @samples, @sampled.values, @order)
  proof survivors_have_bands(aged, @samples)
  @samples.shrink_to_fit()  // There's room for all of the other's, which may be far more.
}

// Returns how many ranks an answer may be off by, which is the error times the count, rounded down.
pub fn Summary.tolerance(self) -> Int {
  claim result == allowed_error(@error, @stream().size)

  tolerance_of(@error, @count)
}

fn tolerance_of(error: RankError, count: Size) -> Int {
  claim result == allowed_error(error, count)

  count.mul_div(error.units, whole, :floor) else never
}

// Returns how many values the summary holds, which is what its memory depends on.
pub fn Summary.retained(self) -> Int {
  claim result == @samples.size + @pending.size
  claim if @was_only_added_to() { result < memory_limit(@error, @stream().size) }

  proof if @only_added { @holds_few_samples() }
  @samples.size + @pending.size
}

// Returns the value that a fraction of the stream is at or below, or none if the stream is empty.
// Each call takes a pass over the summary, so use `quantiles` to ask for many.
pub fn Summary.quantile(self, fraction: Fraction) -> T? {
  claim (result is none) == (@stream().size == 0)
  claim if result is some(value) { @is_quantile(value, fraction.units, 1_000_000_000) }
  claim if result is some(value) { @is_answer(value, fraction.units, 1_000_000_000) }

  if @count == 0 { return none }
  @value_at(@all_samples(), fraction.units, whole)
}

// Returns the quantile for each fraction, or none if the stream is empty.
pub fn Summary.quantiles(self, fractions: [Fraction]) -> List<T>? {
  claim (result is none) == (@stream().size == 0)
  claim if result is some(values) {
    values.size == fractions.size
      and every i, value in values { @is_quantile(value, fractions[i].units, 1_000_000_000) }
  }

  claim if result is some(values) {
    every i, value in values { @is_answer(value, fractions[i].units, 1_000_000_000) }
  }

  claim if result is some(values) and @order.is_consistent() {
    every i, low in fractions {
      every j, high in fractions {
        if low <= high { @order.at_most(values[i], values[j]) }
      }
    }
  }

  if @count == 0 { return none }
  samples = @all_samples()
  values = fractions.map(fraction => @value_at(samples, fraction.units, whole))
  proof @quantiles_rise(samples, fractions, values)
  values
}

// Returns the exact minimum, or none if the stream is empty.
pub fn Summary.min(self) -> T? {
  claim (result is none) == (@stream().size == 0)
  claim if result is some(value) and @order.is_consistent() {
    appears_in(@stream(), value) and every other in @stream() { @order.at_most(value, other) }
  }

  if @count == 0 { return none }
  if @samples.is_empty() { return @order.lowest(@pending[0], @pending) }

  first = @samples[0].value
  proof @order.ends_are_extreme(@sampled.values, first)
  @order.lowest(first, @pending)
}

// Returns the exact maximum, or none if the stream is empty.
pub fn Summary.max(self) -> T? {
  claim (result is none) == (@stream().size == 0)
  claim if result is some(value) and @order.is_consistent() {
    appears_in(@stream(), value) and every other in @stream() { @order.at_most(other, value) }
  }

  if @count == 0 { return none }
  if @samples.is_empty() { return @order.highest(@pending[0], @pending) }

  last = @samples[@samples.size - 1].value
  proof @order.ends_are_extreme(@sampled.values, last)
  @order.highest(last, @pending)
}

// Returns roughly how many values are strictly below this one, which needn't be in the stream.
pub fn Summary.rank(self, value: T) -> Int fails Incomparable {
  claim fails == not @order.at_most(value, value)
  claim if succeeds { 0 <= result <= @stream().size }
  claim if succeeds and @order.is_consistent() {
    (result - @order.count_below(@stream(), value)).abs() <= allowed_error(@error, @stream().size)
  }

  if not @order.at_most(value, value) { fail Incomparable {} }
  spec allowed = allowed_error(@error, @sampled.values.size)

  // The pending values are counted exactly, so all of the error is the samples'.
  proof @order.counts_add_up(@sampled.values, @pending, value)
  estimate_below(@samples, value, @order, @sampled, proof_only(allowed))
    + @pending.count(other => not @order.at_most(value, other))
}

// Returns the `parts - 1` values that cut the stream into equally populated parts, in order, or
// none if the stream is empty. A part ends with its cut. A value that fills more than one part may
// be several cuts, and the parts between those are empty. So is a part after the maximum.
pub fn Summary.partition(self, parts: PartCount) -> List<T>? {
  claim (result is none) == (@stream().size == 0)
  claim if result is some(cuts) {
    cuts.size == parts - 1 and every i, cut in cuts { @is_quantile(cut, i + 1, parts) }
  }

  claim if result is some(cuts) {
    every i, cut in cuts { @is_answer(cut, i + 1, parts) }
  }

  claim if result is some(cuts) and @order.is_consistent() { @order.is_sorted(cuts) }

  if @count == 0 { return none }
  samples = @all_samples()
  cuts = List.filled_by(parts - 1, index => @value_at(samples, index + 1, parts))
  proof @cuts_rise(samples, parts, cuts)
  cuts
}

// Returns samples that cover the pending values too. It works on copies, so that asking a question
// never changes a later answer.
fn Summary.all_samples(self) -> List<Sample<T>> {
  claim @is_covered_by(result)
  claim result.size == @samples.size + @pending.size and have_bands(result)

  var batch = copy @pending
  @order.sort(edit batch)
  samples = merged(@samples, batch, @order, @sampled, proof_only(gap_limit(@error, @count)))
  proof reordering_keeps_truth(samples, @sampled.values, batch, @pending, @order)
  samples
}

// Returns the value that's `part / parts` of the way through the stream.
fn Summary.value_at(self, samples: [Sample<T>], part: Int, parts: Int) -> T {
  proved require @count > 0 and @is_covered_by(samples)
  require 0 <= part <= parts, parts >= 1

  claim @is_quantile(result, part, parts)
  claim is_read_from(samples, exact_rank(part, parts, @count), result)

  rank = rank_at(part, parts, @count)
  at = nearest(samples, rank)

  // No gap is wider than twice the error, so the nearest sample's bounds are within it.
  proof nearest_is_close(samples, @count, allowed_error(@error, @count), rank, at)
  proof if @order.is_consistent() { @order.ends_are_extreme(@stream(), samples[at].value) }
  samples[at].value
}

// Returns the lowest rank that has `part / parts` of the values at or below it.
fn rank_at(part: Int, parts: Int, count: Size) -> Size {
  require 0 <= part <= parts, parts >= 1

  claim result == exact_rank(part, parts, count)
  claim if count > 0 { 1 <= result <= count }
  claim if part == 0 { result == 1 }
  claim if part == parts and count > 0 { result == count }

  max(count.mul_div(part, parts, :ceiling) else never, 1)
}

// The claims above are written in terms of these definitions, which are never compiled.

// Every value that has been added or taken in, as it came. For the values that came from a
// snapshot, or from a summary with another order, it has a stand-in that fits their samples.
pub spec fn Summary.stream(self) -> [T] { @sampled.values + @pending }

// What `retained` returns.
pub spec fn Summary.held(self) -> Int { @samples.size + @pending.size }

pub spec fn Summary.was_only_added_to(self) -> Bool { @only_added }
pub spec fn Summary.has_order_of(self, other: Summary<T>) -> Bool { identical(@order, other.order) }

// The error times the count, rounded down.
pub spec fn allowed_error(error: RankError, count: Int) -> Int {
  count * error.units / 1_000_000_000
}

// How many more values it takes to allow one more rank of error, which is 1 / error, rounded up.
pub spec fn values_per_rank(error: RankError) -> Int {
  claim result >= 2

  Int(1_000_000_000).ceil_div(error.units)
}

// A summary holds fewer values than this. `bit_width` is the base-2 logarithm, rounded down,
// plus 1.
pub spec fn memory_limit(error: RankError, count: Size) -> Int {
  values_per_rank(error) * (6 * allowed_error(error, count).bit_width() + 7)
}

// An answer is off by at most half of a gap between samples, so this is the widest that one can be.
spec fn gap_limit(error: RankError, count: Int) -> Int { 2 * allowed_error(error, count) + 1 }

// Where sorting would find the value that's `part / parts` of the way through, counting from 1.
pub spec fn exact_rank(part: Int, parts: Int, count: Int) -> Int {
  if parts < 1 { 1 } else { max((count * part).ceil_div(parts), 1) }
}

// The value is in the stream, and sorting could put it within the error of the exact rank. At
// either end, there's no error.
pub spec fn Summary.is_quantile(self, value: T, part: Int, parts: Int) -> Bool {
  stream = @stream()
  rank = exact_rank(part, parts, stream.size)
  allowed = allowed_error(@error, stream.size)
  if @order.is_consistent() {
    @order.lies_within(stream, value, rank - allowed, rank + allowed)
      and (part != 0 or every other in stream { @order.at_most(value, other) })
      and (part != parts or every other in stream { @order.at_most(other, value) })
  }
}

spec fn Summary.is_covered_by(self, samples: [Sample<T>]) -> Bool {
  is_ranked(samples, @count, gap_limit(@error, @count))
    and if @order.is_consistent() { describes(samples, @stream(), @order) }
}

// The value is the one that this summary gives for that point in the stream.
pub spec fn Summary.is_answer(self, value: T, part: Int, parts: Int) -> Bool {
  is_read_from(@all_samples(), exact_rank(part, parts, @count), value)
}

spec fn is_read_from<T: Owned + Copy>(samples: [Sample<T>], rank: Int, value: T) -> Bool {
  any at in 0..samples.size {
    is_nearest(samples, rank, at) and identical(samples[at].value, value)
  }
}

pub proof fn Summary.higher_quantile_is_never_lower(self, low: Fraction, high: Fraction) {
  spec applies = @order.is_consistent() and low <= high

  claim if applies and @quantile(low) is some(a) and @quantile(high) is some(b) {
    @order.at_most(a, b)
  }

  // Both calls read the same samples.
  if applies and @quantile(low) is some(a) and @quantile(high) is some(b) {
    @answers_rise(a, b, low.units, high.units, 1_000_000_000)
  }
}
