// The words that the claims use for a caller's order and for ranks in it. None of this is compiled.

// The values that have been seen. A bare list in a ProofOnly would do for numbers, but proofs would
// then have to allow for texts in it that no program could hold.
pub spec data History<T: Owned + Copy> { values: List<T> }

// The order is transitive, and any two values can be compared, apart from those like NaN.
pub spec fn is_consistent<T: Owned + Copy>(at_most: fn(T, T) -> Bool) -> Bool {
  (every a: T {
    every b: T {
      every c: T {
        if at_most(a, b) and at_most(b, c) { at_most(a, c) }
      }
    }
  })
    and every a: T {
      every b: T {
        if at_most(a, a) and at_most(b, b) { at_most(a, b) or at_most(b, a) }
      }
    }
}

pub spec fn are_comparable<T: Owned + Copy>(values: [T], at_most: fn(T, T) -> Bool) -> Bool {
  every value in values { at_most(value, value) }
}

pub spec fn is_in_order<T: Owned + Copy>(values: [T], at_most: fn(T, T) -> Bool) -> Bool {
  every j in 0..values.size {
    every i in 0..=j { at_most(values[i], values[j]) }
  }
}

// Unlike `has`, this tells 0.0 from -0.0, and doesn't need `==`.
pub spec fn appears_in<T: Owned + Copy>(values: [T], value: T) -> Bool {
  any other in values { identical(other, value) }
}

// If the values were sorted, those that tie with this one would have the ranks that are above
// `count_below`, up to and including `count_at_most`.
pub spec fn count_below<T: Owned + Copy>(values: [T], value: T, at_most: fn(T, T) -> Bool) -> Int {
  values.count(other => not at_most(value, other))
}

pub spec fn count_at_most<T: Owned + Copy>(
  values: [T],
  value: T,
  at_most: fn(T, T) -> Bool,
) -> Int {
  values.count(other => at_most(other, value))
}

pub proof fn counts_rise<T: Owned + Copy>(values: [T], low: T, high: T, at_most: fn(T, T) -> Bool) {
  require is_consistent(at_most), at_most(low, high)
  claim count_below(values, low, at_most) <= count_below(values, high, at_most)
  claim count_at_most(values, low, at_most) <= count_at_most(values, high, at_most)
}

// Says how many values are below or at most one that belongs at a position in a sorted list.
pub proof fn counts_at_position<T: Owned + Copy>(
  sorted: [T],
  value: T,
  at: Int,
  at_most: fn(T, T) -> Bool,
) {
  require is_consistent(at_most), is_in_order(sorted, at_most), 0 <= at <= sorted.size
  claim if at == sorted.size or at_most(value, sorted[at]) {
    count_below(sorted, value, at_most) <= at
  }

  claim if at == 0 or at_most(sorted[at - 1], value) { count_at_most(sorted, value, at_most) >= at }
}
