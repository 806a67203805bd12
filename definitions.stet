// The terms that a summary's claims are written in. Nothing here is compiled.
//
// Some look just like a function of the code's. They're kept apart from it, so that one slip can't
// change both the code and what it's checked against.

part of quantiles

// Every value that has been added or taken in, as it came. For the values that came from a
// snapshot, or from a summary with another order, it has a stand-in that fits their samples.
pub spec fn Summary.stream(self) -> [T] { @sampled.values + @pending }

// What `retained` returns.
pub spec fn Summary.held(self) -> Int { @samples.size + @pending.size }

pub spec fn Summary.was_only_added_to(self) -> Bool { @only_added }
pub spec fn Summary.has_order_of(self, other: Summary<T>) -> Bool { identical(@order, other.order) }

// The error times the count, rounded down.
pub spec fn allowed_error(error: RankError, count: Int) -> Int {
  count * error.units / 1_000_000_000
}

// How many more values it takes to allow one more rank of error, which is 1 / error, rounded up.
pub spec fn values_per_rank(error: RankError) -> Int {
  claim result >= 2

  Int(1_000_000_000).ceil_div(error.units)
}

// A summary holds fewer values than this. `bit_width` is the base-2 logarithm, rounded down,
// plus 1.
pub spec fn memory_limit(error: RankError, count: Size) -> Int {
  values_per_rank(error) * (6 * allowed_error(error, count).bit_width() + 7)
}

// An answer is off by at most half of a gap between samples, so this is the widest that one can be.
spec fn gap_limit(error: RankError, count: Int) -> Int { 2 * allowed_error(error, count) + 1 }

// Where sorting would find the value that's `part / parts` of the way through, counting from 1.
pub spec fn exact_rank(part: Int, parts: Int, count: Int) -> Int {
  if parts < 1 { 1 } else { max((count * part).ceil_div(parts), 1) }
}

// The value is in the stream, and sorting could put it within the error of the exact rank. At
// either end, there's no error.
pub spec fn Summary.is_quantile(self, value: T, part: Int, parts: Int) -> Bool {
  stream = @stream()
  rank = exact_rank(part, parts, stream.size)
  allowed = allowed_error(@error, stream.size)
  if @order.is_consistent() {
    @order.lies_within(stream, value, rank - allowed, rank + allowed)
      and (part != 0 or every other in stream { @order.at_most(value, other) })
      and (part != parts or every other in stream { @order.at_most(other, value) })
  }
}

spec fn Summary.is_covered_by(self, samples: [Sample<T>]) -> Bool {
  is_ranked(samples, @count, gap_limit(@error, @count))
    and if @order.is_consistent() { describes(samples, @stream(), @order) }
}

// The value is the one that this summary gives for that point in the stream.
pub spec fn Summary.is_answer(self, value: T, part: Int, parts: Int) -> Bool {
  is_read_from(@all_samples(), exact_rank(part, parts, @count), value)
}

spec fn is_read_from<T: Owned + Copy>(samples: [Sample<T>], rank: Int, value: T) -> Bool {
  any at in 0..samples.size {
    is_nearest(samples, rank, at) and identical(samples[at].value, value)
  }
}
