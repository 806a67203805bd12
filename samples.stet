// The values that a summary keeps, each with bounds on where it lies in the sorted stream.
//
// A list of samples is in order, and its first and last are the stream's minimum and maximum. The
// gap between two neighbors runs from the first one's `min_rank` to the second one's `max_rank`.
// An answer that's read from the list is off by at most half of its widest gap.

import ./order {
  History, appears_in, count_at_most, count_below, is_consistent, is_in_order, counts_rise,
  counts_at_position,
}

// Ranks count from 1. The band is about the base-2 logarithm of the sample's age in batches.
pub data Sample<T: Owned> { value: T, min_rank: Int, max_rank: Int, band: Int = 0 }

// Adds a sorted batch of new values to the samples. No gap gets wider, since a new value takes its
// bounds from the samples on either side of it.
pub fn merged<T: Owned + Copy>(
  take samples: List<Sample<T>>,
  batch: [T],
  at_most: fn(T, T) -> Bool,
  // Only the claims read these: the values that the samples stand for, and the limit on their gaps.
  seen: ProofOnly<History<T>>,
  widest_gap: ProofOnly<Int>,
) -> List<Sample<T>> {
  spec was_ranked = is_ranked(old samples, seen.values.size, widest_gap)

  claim if was_ranked { is_ranked(result, seen.values.size + batch.size, widest_gap) }

  var out = List<Sample<T>>(), placed = 0, passed = 0
  out.reserve(samples.size + batch.size)
  for at, sample in take samples {
    invariant 0 <= placed <= batch.size and out.size == at + placed
    invariant passed == if at == 0 { 0 } else { (old samples)[at - 1].min_rank }
    invariant if was_ranked { starts_well(out, widest_gap) }
    invariant if was_ranked and out.size > 0 {
      at > 0
        and out[out.size - 1].min_rank == passed + placed
        and out[out.size - 1].max_rank == (old samples)[at - 1].max_rank + placed
    }

    while placed < batch.size and not at_most(sample.value, batch[placed]) {
      invariant 0 <= placed <= batch.size and out.size == at + placed
      invariant if was_ranked { starts_well(out, widest_gap) }
      invariant if was_ranked and out.size > 0 {
        out[out.size - 1].min_rank == passed + placed
          and out[out.size - 1].max_rank < sample.max_rank + placed
      }

      out.push(Sample {
        value: batch[placed],
        min_rank: passed + placed + 1,
        max_rank: sample.max_rank + placed,
      })

      placed += 1
    }

    passed = sample.min_rank
    out.push(Sample { ..sample, min_rank: passed + placed, max_rank: sample.max_rank + placed })
  }

  // The rest come after the old maximum, so their ranks are exact.
  for index in placed..batch.size {
    invariant out.size == (old samples).size + index
    invariant if was_ranked { is_ranked(out, seen.values.size + index, widest_gap) }

    rank = passed + index + 1
    out.push(Sample { value: batch[index], min_rank: rank, max_rank: rank })
  }

  out
}

// Returns the position of the sample whose bounds stray least from a rank.
pub fn nearest<T: Owned>(samples: [Sample<T>], rank: Int) -> Int {
  require samples.size > 0

  // This finds the first gap whose middle isn't below the rank, and takes the sample before it.
  var low = 0, high = samples.size - 1
  while low < high {
    middle = (low + high) / 2
    if samples[middle].min_rank + samples[middle + 1].max_rank < 2 * rank {
      low = middle + 1
    } else {
      high = middle
    }
  }

  low
}

// Estimates how many of the sampled values are below a value, as the middle of the gap that it's
// in.
pub fn estimate_below<T: Owned>(samples: [Sample<T>], value: T, at_most: fn(T, T) -> Bool) -> Int {
  next = samples.partition_point(sample => not at_most(value, sample.value))
  if next == 0 { return 0 }
  fewest = samples[next - 1].min_rank
  if next == samples.size { return fewest }
  most = samples[next].max_rank - 1
  (fewest + most) / 2
}

// The claims above are written in terms of these definitions, which are never compiled.

// The bounds start at rank 1 and rise, and no gap is too wide.
pub spec fn starts_well<T: Owned>(samples: [Sample<T>], widest_gap: Int) -> Bool {
  (samples.size == 0 or (samples[0].min_rank == 1 and samples[0].max_rank == 1))
    and (every sample in samples { sample.min_rank <= sample.max_rank })
    and (every j in 0..samples.size {
      every i in 0..j {
        samples[i].min_rank < samples[j].min_rank and samples[i].max_rank < samples[j].max_rank
      }
    })
    and every i in 1..samples.size { samples[i].max_rank - samples[i - 1].min_rank <= widest_gap }
}

// The same, and they end at the last rank. This doesn't depend on the order being consistent.
pub spec fn is_ranked<T: Owned>(samples: [Sample<T>], count: Int, widest_gap: Int) -> Bool {
  widest_gap >= 1
    and starts_well(samples, widest_gap)
    and if samples.size == 0 {
      count == 0
    } else {
      samples[samples.size - 1].min_rank == count and samples[samples.size - 1].max_rank == count
    }
}
