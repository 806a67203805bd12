// Why `merged` keeps every sample's bounds true, a step at a time.

part of samples

// What a merge starts from.
spec data Merge<T: Owned + Copy> {
  samples: List<Sample<T>>,
  batch: List<T>,
  seen: List<T>,
  widest_gap: Int,
}

spec fn Merge.starts_ranked(self) -> Bool { is_ranked(@samples, @seen.size, @widest_gap) }

spec fn Merge.starts_true(self, order: Order<T>) -> Bool {
  @starts_ranked()
    and order.is_consistent()
    and describes(@samples, @seen, order)
    and order.is_sorted(@batch)
}

// A value belongs between the first `at` samples and the rest, and likewise in the batch.
spec fn Merge.belongs_at(self, value: T, at: Int, placed: Int, order: Order<T>) -> Bool {
  0 <= at <= @samples.size
    and 0 <= placed <= @batch.size
    and (at == 0 or order.at_most(@samples[at - 1].value, value))
    and (at == @samples.size or order.at_most(value, @samples[at].value))
    and (placed == 0 or order.at_most(@batch[placed - 1], value))
    and (placed == @batch.size or order.at_most(value, @batch[placed]))
}

// The output weighs no more than the samples that were passed, and 3 for each value that was
// placed.
spec fn Merge.has_weighed(self, out: [Sample<T>], at: Int, placed: Int) -> Bool {
  0 <= at <= @samples.size
    and is_no_heavier(
      out,
      ceiling_at(@samples, at) + placed,
      @samples[..at],
      ceiling_at(@samples, at),
      3 * placed,
    )
}

// The output is right for the first `at` samples and the first `placed` values of the batch.
spec fn Merge.has_reached(self, out: [Sample<T>], at: Int, placed: Int, order: Order<T>) -> Bool {
  opaque

  if not (0 <= at <= @samples.size and 0 <= placed <= @batch.size and out.size == at + placed) {
    return false
  }

  if @starts_ranked() and not @has_weighed(out, at, placed) { return false }
  if out.size == 0 { return true }
  last = out[out.size - 1]
  (if @starts_ranked() {
    starts_well(out, @widest_gap)
      and last.min_rank == floor_at(@samples, at) + placed
      and last.max_rank < ceiling_at(@samples, at) + placed
  })
    and if @starts_true(order) {
      describes(out, @seen + @batch, order) and @belongs_at(last.value, at, placed, order)
    }
}

proof fn placing_a_value<T: Owned + Copy>(
  merge: Merge<T>,
  out: [Sample<T>],
  at: Int,
  placed: Int,
  new: Sample<T>,
  order: Order<T>,
) {
  require merge.has_reached(out, at, placed, order), placed < merge.batch.size
  require at == merge.samples.size
    or not order.at_most(merge.samples[at].value, merge.batch[placed])
  require identical(new.value, merge.batch[placed]),
    new.min_rank == floor_at(merge.samples, at) + placed + 1
  require new.band == 0
  require if merge.starts_ranked() { new.max_rank == ceiling_at(merge.samples, at) + placed }
  claim merge.has_reached(out + [new], at, placed + 1, order)

  // The gap that the value goes into is no wider than before.
  if merge.starts_ranked() {
    pushing_keeps_ranks(out, new, merge.widest_gap)
    weighing_a_new_sample(out, new, merge.samples[..at], ceiling_at(merge.samples, at), 3 * placed)
  }

  if merge.starts_true(order) {
    order.counts_at_position(merge.batch, new.value, placed)
    order.counts_at_position(merge.batch, new.value, placed + 1)

    // Its rank is its place in the batch plus its place among the older values.
    order.counts_add_up(merge.seen, merge.batch, new.value)
    if at > 0 {
      order.counts_rise(merge.seen, merge.samples[at - 1].value, new.value)
    }

    if at < merge.samples.size {
      order.counts_rise(merge.seen, new.value, merge.samples[at].value)
    }

    pushing_keeps_truth(out, new, merge.seen + merge.batch, merge.widest_gap, order)
  }
}

proof fn passing_a_sample<T: Owned + Copy>(
  merge: Merge<T>,
  out: [Sample<T>],
  at: Int,
  placed: Int,
  moved: Sample<T>,
  order: Order<T>,
) {
  require merge.has_reached(out, at, placed, order), at < merge.samples.size
  require placed == merge.batch.size or order.at_most(merge.samples[at].value, merge.batch[placed])
  require identical(moved.value, merge.samples[at].value), moved.band == merge.samples[at].band
  require moved.min_rank == floor_at(merge.samples, at + 1) + placed,
    moved.max_rank == ceiling_at(merge.samples, at) + placed
  claim merge.has_reached(out + [moved], at + 1, placed, order)

  if merge.starts_ranked() {
    weighing_a_moved_sample(
      out,
      moved,
      merge.samples,
      at,
      ceiling_at(merge.samples, at + 1),
      3 * placed,
    )
  }

  if merge.starts_true(order) {
    order.counts_at_position(merge.batch, moved.value, placed)
    order.counts_add_up(merge.seen, merge.batch, moved.value)
    pushing_keeps_truth(out, moved, merge.seen + merge.batch, merge.widest_gap, order)
  }
}

pub proof fn pushing_keeps_ranks<T: Owned + Copy>(
  out: [Sample<T>],
  next: Sample<T>,
  widest_gap: Int,
) {
  require starts_well(out, widest_gap), next.min_rank <= next.max_rank
  require if out.last() is some(last) {
    last.min_rank < next.min_rank and last.max_rank < next.max_rank <= last.min_rank + widest_gap
  } else {
    next.min_rank == 1 and next.max_rank == 1
  }

  claim starts_well(out + [next], widest_gap)
}

pub proof fn pushing_keeps_truth<T: Owned + Copy>(
  out: [Sample<T>],
  next: Sample<T>,
  stream: [T],
  widest_gap: Int,
  order: Order<T>,
) {
  require order.is_consistent(), describes(out, stream, order), starts_well(out, widest_gap)
  require is_true_of(next, stream, order), order.at_most(next.value, next.value)
  require if out.last() is some(last) {
    last.min_rank < next.min_rank and order.at_most(last.value, next.value)
  }

  claim describes(out + [next], stream, order)
}

// A batch is sorted before it's merged, but the stream has its values as they came.
pub proof fn reordering_keeps_truth<T: Owned + Copy>(
  samples: [Sample<T>],
  seen: [T],
  sorted: [T],
  arrived: [T],
  order: Order<T>,
) {
  require is_permutation(sorted, arrived)
  claim if describes(samples, seen + sorted, order) { describes(samples, seen + arrived, order) }

  // A sample's truth is a matter of counts, which don't depend on the order of arrival.
  prove every sample in samples {
    is_true_of(sample, seen + sorted, order) == is_true_of(sample, seen + arrived, order)
  }
}
