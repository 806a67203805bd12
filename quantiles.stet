// A Greenwald-Khanna summary, which answers quantile, rank and partition queries about a stream
// that's too long to keep.
//
// This file has the summary's state, and the types that its calls share. Each job is in the part
// that's named for it, and its lemmas are in the file of that name in proofs/.

pub module

part adding, combining, changing, queries, saving, definitions
part proofs/adding, proofs/combining, proofs/changing, proofs/queries

import json { Json }
import ./bands {
  a_batch_stays_light, aging_keeps_bands_and_room, are_well_kept, dropping_keeps_bands_and_room,
  have_bands, merging_keeps_bands_and_room, samples_are_few, survivors_stay_light,
}
import ./interleaving { Source, interleaved }
import ./compression { compressed, promote, promote_through, survivors_stay_true }
import ./order { History, Order, appears_in }
import ./samples as sampling {
  are_comparable, are_in_order, ranks_fit, a_stand_in_fits, follow, is_held, stand_in,
  true_samples_follow, describes, estimate_below, reordering_keeps_truth, is_ranked, merged,
  nearest, nearest_is_close, nearest_rises, is_nearest,
}

// Fractions are decimal, so that 0.07 of 100 values is exactly 7.
pub type Billionths = Decimal(9)

// A share of the stream, such as 0.99 for the 99th percentile.
pub type Fraction = Billionths where 0 <= it <= 1

// How far off an answer's rank may be, as a share of the count. It can't be 0, since exact answers
// need the whole stream.
pub type RankError = Billionths where 0 < it < 1

// Each part takes a cut, so the upper limit keeps a number from outside from filling the memory.
pub type PartCount = Size where 1 <= it <= 1_000_000

// A value in a snapshot, with the lowest and highest rank that it may have, and its band of age.
pub type Sample<T: Owned> = sampling.Sample<T>

// The units that make up a Fraction of 1.
const whole = 1_000_000_000

// Rounds a float to the nearest nine places. Returns none if that isn't from 0 to 1.
pub fn Fraction.near(number: F64) -> Fraction? {
  Fraction.of(try Billionths.from_float(number, :half_even))
}

// Rounds a float down to nine places, so that answers stay within the error that was asked for.
// Returns none if that isn't between 0 and 1.
pub fn RankError.near(number: F64) -> RankError? {
  RankError.of(try Billionths.from_float(number, :floor))
}

// The failure for a value that has no place in the order, since it isn't at most itself.
pub data Incomparable {}

Incomparable is Shown {
  fn text(self) -> Text {
    "the value can't be ordered: it holds a NaN, or the comparison uses < in place of <="
  }
}

pub type Summary<T: Owned + Copy> {
  pub readonly error: RankError,
  // How many values have been added, here or to a summary that this one took in.
  pub readonly count: Size,
  order: Order<T>,
  samples: List<Sample<T>>,
  // The latest values, as they came. They join the samples once there's a whole batch.
  pending: List<T>,
  // All the values before those. Only the claims read this, and it takes no memory.
  sampled: ProofOnly<History<T>>,
  // This is false once the summary has been restored, taken in another's values or changed error.
  only_added: ProofOnly<Bool>,
}
  claim @count == @sampled.values.size + @pending.size
  claim is_ranked(@samples, @sampled.values.size, gap_limit(@error, @sampled.values.size))
  claim @order.can_compare(@sampled.values) and @order.can_compare(@pending)
  claim if @order.is_consistent() { describes(@samples, @sampled.values, @order) }
  claim have_bands(@samples)

  // The bound on memory follows from these.
  claim @pending.size < values_per_rank(@error)
  claim if @only_added { @sampled.values.size % values_per_rank(@error) == 0 }
  claim if @only_added { can_stay_few(@samples, @error, @sampled.values.size) }

// Returns an empty summary that orders values as `<` does.
pub fn Summary.new<T: Owned + Copy + Ordered>(error: RankError) -> Summary<T> {
  claim never panics
  claim terminates
  claim result.stream().size == 0 and result.error == error and result.order.is_consistent()
  claim result.was_only_added_to()
  claim every a: T {
    every b: T { result.order.at_most(a, b) == (a <= b) }
  }

  Summary.ordered_by(error, natural_order)
}

fn natural_order<T: Ordered>(a: T, b: T) -> Bool { a <= b }

// Returns an empty summary with an order of your own. `at_most(a, b)` is like `a <= b`: it's true
// if a comes before b or ties with it. That's how a NaN can be told from a tie, and refused.
pub fn Summary.ordered_by(error: RankError, take at_most: fn(T, T) -> Bool) -> Summary<T> {
  claim never panics
  claim terminates
  claim result.stream().size == 0
    and result.error == error
    and identical(result.order.at_most, old at_most)
  claim result.was_only_added_to()

  Summary {
    error,
    count: 0,
    order: Order { at_most },
    samples: [],
    pending: [],
    sampled: proof_only(History { values: [] }),
    only_added: proof_only(true),
  }
}

// Returns how many ranks an answer may be off by, which is the error times the count, rounded down.
pub fn Summary.tolerance(self) -> Int {
  claim result == allowed_error(@error, @stream().size)

  tolerance_of(@error, @count)
}

fn tolerance_of(error: RankError, count: Size) -> Int {
  claim result == allowed_error(error, count)

  count.mul_div(error.units, whole, :floor) else never
}

// Returns how many ranks wide a gap between samples may be. An answer is off by at most half of a
// gap, so this is the widest that keeps it within the tolerance.
fn widest_gap_for(error: RankError, count: Size) -> Int {
  claim result == gap_limit(error, count)

  2 * tolerance_of(error, count) + 1
}

// Returns how many values make a batch, which is just enough to allow one more rank of error. So
// each batch lets the gaps widen, and makes room to drop samples.
fn batch_size_for(error: RankError) -> Int {
  claim result == values_per_rank(error)

  whole.ceil_div(error.units)
}

// Returns how many values the summary holds, which is what its memory depends on.
pub fn Summary.retained(self) -> Int {
  claim result == @samples.size + @pending.size
  claim if @was_only_added_to() { result < memory_limit(@error, @stream().size) }

  proof if @only_added { @holds_few_samples() }
  @samples.size + @pending.size
}
