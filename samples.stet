// The values that a summary keeps, each with bounds on where it lies in the sorted stream.
//
// A list of samples is in order, and its first and last are the stream's minimum and maximum. The
// gap between two neighbors runs from the first one's `min_rank` to the second one's `max_rank`.
// An answer that's read from the list is off by at most half of its widest gap.

// Ranks count from 1. The band is about the base-2 logarithm of the sample's age in batches.
pub data Sample<T: Owned> { value: T, min_rank: Int, max_rank: Int, band: Int = 0 }

// Adds a sorted batch of new values to the samples. No gap gets wider, since a new value takes its
// bounds from the samples on either side of it.
pub fn merged<T: Owned + Copy>(
  take samples: List<Sample<T>>,
  batch: [T],
  at_most: fn(T, T) -> Bool,
) -> List<Sample<T>> {
  var out = List<Sample<T>>(), placed = 0, passed = 0
  out.reserve(samples.size + batch.size)
  for sample in take samples {
    while placed < batch.size and not at_most(sample.value, batch[placed]) {
      out.push(Sample {
        value: batch[placed],
        min_rank: passed + placed + 1,
        max_rank: sample.max_rank + placed,
      })

      placed += 1
    }

    passed = sample.min_rank
    out.push(Sample { ..sample, min_rank: passed + placed, max_rank: sample.max_rank + placed })
  }

  // The rest come after the old maximum, so their ranks are exact.
  for index in placed..batch.size {
    rank = passed + index + 1
    out.push(Sample { value: batch[index], min_rank: rank, max_rank: rank })
  }

  out
}

// Returns the position of the sample whose bounds stray least from a rank.
pub fn nearest<T: Owned>(samples: [Sample<T>], rank: Int) -> Int {
  require samples.size > 0

  // This finds the first gap whose middle isn't below the rank, and takes the sample before it.
  var low = 0, high = samples.size - 1
  while low < high {
    middle = (low + high) / 2
    if samples[middle].min_rank + samples[middle + 1].max_rank < 2 * rank {
      low = middle + 1
    } else {
      high = middle
    }
  }

  low
}

// Estimates how many of the sampled values are below a value, as the middle of the gap that it's
// in.
pub fn estimate_below<T: Owned>(samples: [Sample<T>], value: T, at_most: fn(T, T) -> Bool) -> Int {
  next = samples.partition_point(sample => not at_most(value, sample.value))
  if next == 0 { return 0 }
  fewest = samples[next - 1].min_rank
  if next == samples.size { return fewest }
  most = samples[next].max_rank - 1
  (fewest + most) / 2
}
