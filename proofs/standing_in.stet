// Why any samples that pass the checks are true of some stream.
//
// The proofs can't know what a snapshot's values came from, or those of a summary with another
// order. So they make up a stream that the samples fit, from the samples' own values.

part of samples

// Each sample's value fills the ranks that are past the one before it, up to its `min_rank`.
pub spec fn stand_in<T: Owned + Copy>(samples: [Sample<T>]) -> [T] {
  opaque

  last = samples.last() else return []
  rest = samples[..samples.size - 1]
  stand_in(rest) + copies(last.value, last.min_rank - floor_at(rest, rest.size))
}

spec fn copies<T: Owned + Copy>(value: T, count: Int) -> [T] {
  claim result.size == max(count, 0)
  claim every other in result { identical(other, value) }
  decreases max(count, 0)

  if count <= 0 { [] } else { copies(value, count - 1) + [value] }
}

// If neighbors are in order, so are any two.
proof fn order_spreads<T: Owned + Copy>(samples: [Sample<T>], end: Int, order: Order<T>) {
  require order.is_consistent(), follow(samples, order), 0 <= end <= samples.size
  claim every j in 0..end {
    every i in 0..=j { order.at_most(samples[i].value, samples[j].value) }
  }

  decreases end

  if end > 0 { order_spreads(samples, end - 1, order) }
}

proof fn a_stand_in_has_the_samples<T: Owned + Copy>(samples: [Sample<T>]) {
  require every sample in samples { sample.min_rank >= 1 }
  require every j in 0..samples.size {
    every i in 0..j { samples[i].min_rank < samples[j].min_rank }
  }

  claim stand_in(samples).size == floor_at(samples, samples.size)
  claim every sample in samples {
    sample.min_rank <= stand_in(samples).size
      and identical(stand_in(samples)[sample.min_rank - 1], sample.value)
  }

  claim every value in stand_in(samples) { is_held(samples, value) }
  decreases samples.size

  if samples.size > 0 { a_stand_in_has_the_samples(samples[..samples.size - 1]) }
}

proof fn a_stand_in_is_sorted<T: Owned + Copy>(samples: [Sample<T>], order: Order<T>) {
  require every j in 0..samples.size {
    every i in 0..=j { order.at_most(samples[i].value, samples[j].value) }
  }

  claim every value in stand_in(samples) { is_held(samples, value) }
  claim order.is_sorted(stand_in(samples))
  decreases samples.size

  if samples.size > 0 { a_stand_in_is_sorted(samples[..samples.size - 1], order) }
}

pub proof fn a_stand_in_fits<T: Owned + Copy>(
  samples: [Sample<T>],
  count: Int,
  widest_gap: Int,
  order: Order<T>,
) {
  spec stream = stand_in(samples)

  require is_ranked(samples, count, widest_gap), follow(samples, order)

  claim stream.size == count and order.can_compare(stream)
  claim every value in stream { is_held(samples, value) }
  claim if order.is_consistent() { describes(samples, stream, order) }

  a_stand_in_has_the_samples(samples)
  if order.is_consistent() {
    // The stand-in is sorted, and has each sample at its `min_rank`.
    order_spreads(samples, samples.size, order)
    a_stand_in_is_sorted(samples, order)
    prove every sample in samples { is_true_of(sample, stream, order) } by {
      order.counts_at_position(stream, sample.value, sample.min_rank - 1)
      order.counts_at_position(stream, sample.value, sample.min_rank)
    }
  }
}

// So samples that are true of a stream always pass the checks.
pub proof fn true_samples_follow<T: Owned + Copy>(
  samples: [Sample<T>],
  stream: [T],
  widest_gap: Int,
  order: Order<T>,
) {
  require starts_well(samples, widest_gap)
  claim if describes(samples, stream, order) { follow(samples, order) }
}
