// Arrival orders that are common, or hard on a summary.
import quantiles { RankError, Summary }
import random

pub type Arrival =
  | ascending
  | descending
  | shuffled
  | inward
  | outward
  | sawtooth
  | bit_reversed
  | few_values
  | mostly_one_value
  | constant

pub fn stream_of(arrival: Arrival, size: Size) -> List<Int> {
  var rng = random.new(1)
  List.filled_by(size, i => match arrival {
    :ascending => i
    :descending => -i
    :shuffled => rng.below(1 << 40)
    :inward => if i % 2 == 0 { i } else { 2 * size - i }
    :outward => if i % 2 == 0 { i } else { -i }
    :sawtooth => i % 97 * size + i
    :bit_reversed => Int(u32(i).reverse_bits())
    :few_values => rng.below(5)
    :mostly_one_value => if rng.chance(0.8) { 500 } else { rng.below(1000) }
    :constant => 7
  })
}

// Returns `size` numbers, starting from `first`.
pub fn counting(first: Int, size: Size, step: Int = 1) -> List<Int> {
  List.filled_by(size, i => first + i * step)
}

pub fn summary_of<T: Owned + Copy + Ordered>(error: RankError, values: [T]) -> Summary<T> {
  var summary = Summary<T>.new(error)
  for value in values { summary.add(value) }
  summary
}
