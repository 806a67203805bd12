// Why a summary's samples are true, and close enough together, after it takes in another.

part of quantiles

// What another summary's samples stand for. If its order is different, they needn't be true of its
// stream in this one's, even though they follow it.
spec fn Summary.source_for(self, other: Summary<T>, theirs: [Sample<T>]) -> Source<T> {
  Source {
    stream: if @has_order_of(other) { other.stream() } else { stand_in(theirs) },
    widest_gap: gap_limit(other.error, other.count),
  }
}

proof fn Summary.source_fits(self, other: Summary<T>, theirs: [Sample<T>]) {
  spec stream = @source_for(other, theirs).stream

  require other.is_covered_by(theirs), follow(theirs, @order)

  claim stream.size == other.count and @order.can_compare(stream)
  claim if @order.is_consistent() { describes(theirs, stream, @order) }

  if @has_order_of(other) {
    same_order_same_truth(theirs, stream, other.order, @order)
  } else {
    a_stand_in_fits(theirs, other.count, gap_limit(other.error, other.count), @order)
  }
}

proof fn same_order_same_truth<T: Owned + Copy>(
  samples: [Sample<T>],
  stream: [T],
  a: Order<T>,
  b: Order<T>,
) {
  require identical(a, b)
  claim a.is_consistent() == b.is_consistent()
  claim describes(samples, stream, a) == describes(samples, stream, b)
}

// Each tolerance is rounded down, so the two add up to no more than that of the whole.
proof fn gaps_add_up(error: RankError, count: Size, other_error: RankError, other_count: Size) {
  require other_error <= error
  claim gap_limit(error, count) + gap_limit(other_error, other_count) - 1
    <= gap_limit(error, count + other_count)
}

// Whether samples are ranked doesn't depend on their bands, and holds for any wider limit.
proof fn same_bounds<T: Owned>(
  before: [Sample<T>],
  after: [Sample<T>],
  count: Int,
  old_gap: Int,
  new_gap: Int,
) {
  require is_ranked(before, count, old_gap), old_gap <= new_gap, after.size == before.size
  require every i, sample in after {
    sample.min_rank == before[i].min_rank and sample.max_rank == before[i].max_rank
  }

  claim is_ranked(after, count, new_gap)
}
