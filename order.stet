// A caller's order, and the words that the claims use for ranks in it.

pub data Order<T: Owned + Copy> { at_most: fn(T, T) -> Bool }

pub fn Order.sort(self, edit values: List<T>) {
  claim is_permutation(values, old values) and values.size == (old values).size
  claim if @is_consistent() and @can_compare(old values) { @is_sorted(values) }

  values.sort_with((a, b) => not @at_most(b, a))
}

// Returns the value that `sort` would put first, out of `start` and then the others.
pub fn Order.lowest(self, start: T, others: [T]) -> T {
  spec is_sound = @is_consistent() and @at_most(start, start) and @can_compare(others)

  claim identical(result, start) or appears_in(others, result)
  claim if is_sound {
    @at_most(result, start) and every other in others { @at_most(result, other) }
  }

  var lowest: read T = start
  for at, value in others {
    invariant identical(lowest, start) or appears_in(others, lowest)
    invariant if is_sound {
      @at_most(lowest, start) and every i in 0..at { @at_most(lowest, others[i]) }
    }

    if not @at_most(lowest, value) { lowest = value }
  }

  lowest
}

// Returns the one that it would put last.
pub fn Order.highest(self, start: T, others: [T]) -> T {
  spec is_sound = @is_consistent() and @at_most(start, start) and @can_compare(others)

  claim identical(result, start) or appears_in(others, result)
  claim if is_sound {
    @at_most(start, result) and every other in others { @at_most(other, result) }
  }

  var highest: read T = start
  for at, value in others {
    invariant identical(highest, start) or appears_in(others, highest)
    invariant if is_sound {
      @at_most(start, highest) and every i in 0..at { @at_most(others[i], highest) }
    }

    if @at_most(highest, value) { highest = value }
  }

  highest
}

// Nothing below here is compiled.

// The values that have been seen. A bare list in a ProofOnly would do for numbers, but proofs would
// then have to allow for texts in it that no program could hold.
pub spec data History<T: Owned + Copy> { values: List<T> }

// The order is transitive, and any two values can be compared, apart from those like NaN.
pub spec fn Order.is_consistent(self) -> Bool {
  opaque

  (every a: T {
    every b: T {
      every c: T {
        if @at_most(a, b) and @at_most(b, c) { @at_most(a, c) }
      }
    }
  })
    and every a: T {
      every b: T {
        if @at_most(a, a) and @at_most(b, b) { @at_most(a, b) or @at_most(b, a) }
      }
    }
}

pub spec fn Order.can_compare(self, values: [T]) -> Bool {
  every value in values { @at_most(value, value) }
}

pub spec fn Order.is_sorted(self, values: [T]) -> Bool {
  every j in 0..values.size {
    every i in 0..=j { @at_most(values[i], values[j]) }
  }
}

// Unlike `has`, this tells 0.0 from -0.0, and doesn't need `==`.
pub spec fn appears_in<T: Owned + Copy>(values: [T], value: T) -> Bool {
  any other in values { identical(other, value) }
}

// If the values were sorted, those that tie with this one would have the ranks that are above
// `count_below`, up to and including `count_at_most`.
pub spec fn Order.count_below(self, values: [T], value: T) -> Int {
  opaque

  values.count(other => not @at_most(value, other))
}

pub spec fn Order.count_at_most(self, values: [T], value: T) -> Int {
  opaque

  values.count(other => @at_most(other, value))
}

// The value is in the stream, and sorting could put it at some rank from `low` to `high`.
pub spec fn Order.lies_within(self, stream: [T], value: T, low: Int, high: Int) -> Bool {
  appears_in(stream, value)
    and @count_at_most(stream, value) >= low
    and @count_below(stream, value) < high
}

pub proof fn Order.counts_add_up(self, a: [T], b: [T], value: T) {
  claim appears_in(a + b, value) == (appears_in(a, value) or appears_in(b, value))
  claim @count_below(a + b, value) == @count_below(a, value) + @count_below(b, value)
  claim @count_at_most(a + b, value) == @count_at_most(a, value) + @count_at_most(b, value)
}

pub proof fn Order.counts_rise(self, values: [T], low: T, high: T) {
  require @is_consistent(), @at_most(low, high)
  claim @count_below(values, low) <= @count_below(values, high)
  claim @count_at_most(values, low) <= @count_at_most(values, high)
}

// Says how many values are below or at most one that belongs at a position in a sorted list.
pub proof fn Order.counts_at_position(self, sorted: [T], value: T, at: Int) {
  require @is_consistent(), @is_sorted(sorted), 0 <= at <= sorted.size
  claim if at == sorted.size or @at_most(value, sorted[at]) { @count_below(sorted, value) <= at }
  claim if at == 0 or @at_most(sorted[at - 1], value) { @count_at_most(sorted, value) >= at }
}

pub proof fn Order.ends_are_extreme(self, values: [T], value: T) {
  claim if @count_below(values, value) < 1 {
    every other in values { @at_most(value, other) }
  }

  claim if @count_at_most(values, value) >= values.size {
    every other in values { @at_most(other, value) }
  }
}

pub proof fn Order.below_includes_lower(self, values: [T], low: T, high: T) {
  require @is_consistent(), not @at_most(high, low)
  claim @count_at_most(values, low) <= @count_below(values, high)
}
