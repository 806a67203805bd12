// The values that a summary keeps, each with bounds on where it lies in the sorted stream.
//
// A list of samples is in order, and its first and last are the stream's minimum and maximum. The
// gap between two neighbors runs from the first one's `min_rank` to the second one's `max_rank`.
// An answer that's read from the list is off by at most half of its widest gap.

part proofs/merging, proofs/reading, proofs/standing_in

import ./bands {
  band_limit, comes_from, have_bands, is_no_heavier, weighing_a_moved_sample, weighing_a_new_sample,
}
import ./order { History, Order }

// Ranks count from 1. The band is about the base-2 logarithm of the sample's age in batches.
pub data Sample<T: Owned> { value: T, min_rank: Size, max_rank: Size, band: Int = 0 }

// Adds a sorted batch of new values to the samples. No gap gets wider, since a new value takes its
// bounds from the samples on either side of it.
//
// If this were `pub`, each importer would have to prove its `proved require` lines again.
internal fn merged<T: Owned + Copy>(
  take samples: List<Sample<T>>,
  batch: [T],
  order: Order<T>,
  // Only the claims read these: the values that the samples stand for, and the limit on their gaps.
  seen: ProofOnly<History<T>>,
  widest_gap: ProofOnly<Int>,
) -> List<Sample<T>> {
  proved require is_ranked(samples, seen.values.size, widest_gap)
  proved require seen.values.size + batch.size <= Size.largest()

  claim result.size == (old samples).size + batch.size
  claim is_ranked(result, seen.values.size + batch.size, widest_gap)
  claim if order.is_consistent()
      and describes(old samples, seen.values, order)
      and order.is_sorted(batch) {
    describes(result, seen.values + batch, order)
  }

  claim every sample in result { comes_from(sample, old samples, widest_gap) }
  claim is_no_heavier(
    result,
    seen.values.size + batch.size + 1,
    old samples,
    seen.values.size + 1,
    3 * batch.size,
  )

  spec merge = Merge { samples, batch, seen: seen.values, widest_gap }
  var out = List<Sample<T>>(), placed = 0, passed = 0
  out.reserve(samples.size + batch.size)
  for at, sample in take samples {
    // `passed` is the lower end of the gap before this sample.
    invariant passed == floor_at(merge.samples, at) and 0 <= placed <= batch.size

    // The output so far is right. Each lemma below carries that past one push.
    invariant merge.has_reached(out, at, placed, order)
    invariant every made in out { comes_from(made, merge.samples, widest_gap) }

    while placed < batch.size and not order.at_most(sample.value, batch[placed]) {
      // It stays right as values go into the gap before this sample.
      invariant 0 <= placed <= batch.size and merge.has_reached(out, at, placed, order)
      invariant every made in out { comes_from(made, merge.samples, widest_gap) }

      new = Sample {
        value: batch[placed],
        min_rank: passed + placed + 1,
        max_rank: sample.max_rank + placed,
      }

      proof placing_a_value(merge, out, at, placed, new, order)
      out.push(new)
      placed += 1
    }

    passed = sample.min_rank
    moved = Sample { ..sample, min_rank: passed + placed, max_rank: sample.max_rank + placed }
    proof passing_a_sample(merge, out, at, placed, moved, order)
    out.push(moved)
  }

  // The rest come after the old maximum, so their ranks are exact.
  for index in placed..batch.size {
    // It stays right past the last sample too.
    invariant merge.has_reached(out, merge.samples.size, index, order)

    new = Sample { value: batch[index], min_rank: passed + index + 1, max_rank: passed + index + 1 }
    proof placing_a_value(merge, out, merge.samples.size, index, new, order)
    out.push(new)
  }

  out
}

// Returns the position of the sample whose bounds stray least from a rank.
pub fn nearest<T: Owned>(samples: [Sample<T>], rank: Size) -> Int {
  require samples.size > 0

  claim is_nearest(samples, rank, result)

  // This finds the first gap whose middle isn't below the rank, and takes the sample before it.
  var low = 0, high = samples.size - 1
  while low < high {
    middle = (low + high) / 2
    if samples[middle].min_rank + samples[middle + 1].max_rank < 2 * rank {
      low = middle + 1
    } else {
      high = middle
    }
  }

  low
}

// Estimates how many of the sampled values are below a value, as the middle of the gap that it's
// in.
pub fn estimate_below<T: Owned + Copy>(
  samples: [Sample<T>],
  value: T,
  order: Order<T>,
  // Only the claim reads these: the values that the samples stand for, and the error in ranks.
  seen: ProofOnly<History<T>>,
  allowed: ProofOnly<Int>,
) -> Int {
  spec is_true = order.is_consistent()
    and is_ranked(samples, seen.values.size, 2 * allowed + 1)
    and describes(samples, seen.values, order)

  claim if is_ranked(samples, seen.values.size, 2 * allowed + 1) { 0 <= result <= seen.values.size }
  claim if is_true {
    (result - order.count_below(seen.values, value)).abs() <= allowed
  }

  next = samples.partition_point(sample => not order.at_most(value, sample.value))
  proof if is_true {
    count_below_is_in_gap(samples, seen.values, value, next, order)
  }

  if next == 0 { return 0 }
  fewest = samples[next - 1].min_rank
  if next == samples.size { return fewest }
  most = samples[next].max_rank - 1
  (fewest + most) / 2
}

pub fn are_comparable<T: Owned + Copy>(samples: [Sample<T>], order: Order<T>) -> Bool {
  claim result == every sample in samples { order.at_most(sample.value, sample.value) }

  samples.all(sample => order.at_most(sample.value, sample.value))
}

pub fn are_in_order<T: Owned + Copy>(samples: [Sample<T>], order: Order<T>) -> Bool {
  claim result
    == every i in 1..samples.size { order.at_most(samples[i - 1].value, samples[i].value) }

  for i in 1..samples.size {
    if not order.at_most(samples[i - 1].value, samples[i].value) { return false }
  }

  true
}

// Returns whether the samples' bounds rise from rank 1 to `count` with no gap that's too wide, and
// their bands are in range. Restoring asks this of samples from outside, and `change_error` asks it
// of a summary's own, to decide whether they can meet a smaller error.
pub fn ranks_fit<T: Owned>(samples: [Sample<T>], count: Size, widest_gap: Int) -> Bool {
  claim if widest_gap >= 1 {
    result == (is_ranked(samples, count, widest_gap) and have_bands(samples))
  }

  if samples.size == 0 { return count == 0 }
  if samples[0].min_rank != 1 or samples[0].max_rank != 1 { return false }
  for i in 1..samples.size {
    invariant starts_well(samples[..i], widest_gap)

    before = samples[i - 1]
    sample = samples[i]
    if sample.min_rank <= before.min_rank or sample.max_rank <= before.max_rank { return false }
    if sample.max_rank < sample.min_rank { return false }
    if sample.max_rank - before.min_rank > widest_gap { return false }
  }

  last = samples[samples.size - 1]
  last.min_rank == count
    and last.max_rank == count
    and samples.all(sample => 0 <= sample.band < band_limit)
}

// The claims above are written in terms of these definitions, which are never compiled.

// The two ends of the gap before samples[at]. At `samples.size`, that's the gap after the last
// sample, which is one rank wide.
pub spec fn floor_at<T: Owned>(samples: [Sample<T>], at: Int) -> Int {
  if 0 < at <= samples.size { samples[at - 1].min_rank } else { 0 }
}

pub spec fn ceiling_at<T: Owned>(samples: [Sample<T>], at: Int) -> Int {
  if 0 <= at < samples.size { samples[at].max_rank } else { floor_at(samples, samples.size) + 1 }
}

// The bounds start at rank 1 and rise, and no gap is too wide.
pub spec fn starts_well<T: Owned>(samples: [Sample<T>], widest_gap: Int) -> Bool {
  opaque

  (samples.size == 0 or (samples[0].min_rank == 1 and samples[0].max_rank == 1))
    and (every sample in samples { sample.min_rank <= sample.max_rank })
    and (every j in 0..samples.size {
      every i in 0..j {
        samples[i].min_rank < samples[j].min_rank and samples[i].max_rank < samples[j].max_rank
      }
    })
    and every i in 1..samples.size { samples[i].max_rank - samples[i - 1].min_rank <= widest_gap }
}

// The same, and they end at the last rank. This doesn't depend on the order being consistent.
pub spec fn is_ranked<T: Owned>(samples: [Sample<T>], count: Int, widest_gap: Int) -> Bool {
  widest_gap >= 1
    and starts_well(samples, widest_gap)
    and if samples.size == 0 {
      count == 0
    } else {
      samples[samples.size - 1].min_rank == count and samples[samples.size - 1].max_rank == count
    }
}

// A sample's value is in the stream, at a rank that's within its bounds.
pub spec fn is_true_of<T: Owned + Copy>(sample: Sample<T>, stream: [T], order: Order<T>) -> Bool {
  order.lies_within(stream, sample.value, sample.min_rank, sample.max_rank)
}

// Each sample is true, and their values are in the same order as their ranks.
pub spec fn describes<T: Owned + Copy>(samples: [Sample<T>], stream: [T], order: Order<T>) -> Bool {
  opaque

  (every sample in samples { is_true_of(sample, stream, order) }) and every a in samples {
    every b in samples {
      if a.min_rank <= b.min_rank { order.at_most(a.value, b.value) }
    }
  }
}

// Each value can be compared, and is at most the next.
pub spec fn follow<T: Owned + Copy>(samples: [Sample<T>], order: Order<T>) -> Bool {
  (every sample in samples { order.at_most(sample.value, sample.value) })
    and every i in 1..samples.size { order.at_most(samples[i - 1].value, samples[i].value) }
}

// Each sample is one of the earlier ones, unchanged.
pub spec fn are_among<T: Owned>(samples: [Sample<T>], earlier: [Sample<T>]) -> Bool {
  every sample in samples {
    any other in earlier { identical(other, sample) }
  }
}

pub spec fn is_held<T: Owned + Copy>(samples: [Sample<T>], value: T) -> Bool {
  any sample in samples { identical(sample.value, value) }
}

// The rank is past the middle of the gap before this sample, and not past that of the gap after it.
pub spec fn is_nearest<T: Owned>(samples: [Sample<T>], rank: Int, at: Int) -> Bool {
  0 <= at < samples.size
    and (at == 0 or samples[at - 1].min_rank + samples[at].max_rank < 2 * rank)
    and (at == samples.size - 1 or samples[at].min_rank + samples[at + 1].max_rank >= 2 * rank)
}
