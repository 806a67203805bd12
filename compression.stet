// Drops the samples that a summary can do without.
//
// Dropping any sample whose neighbors are close enough would be just as accurate. But Greenwald and
// Khanna's logarithmic bound on memory rests on two more rules, which are about the samples' ages:
// - A sample is only dropped if the next one is in the same band or an older one.
// - It takes with it the whole run of younger samples just before it, or else it stays.

import ./bands {
  band_limit, have_aged, have_bands, is_no_heavier, weighing_a_dropped_run, weighing_a_moved_sample,
}
import ./order { Order }
import ./samples { Sample, are_among, ceiling_at, describes, floor_at, is_ranked, starts_well }

// Moves samples up a band as they age. Those in band b move at each batch whose number is a
// multiple of 2^b, so each band lasts about twice as long as the one before, and is never split up.
pub fn promote<T: Owned>(edit samples: List<Sample<T>>, batch_number: Size) {
  claim have_aged(old samples, samples, batch_number)

  highest_due = batch_number.trailing_zeros()
  for edit sample in samples {
    if sample.band <= highest_due { sample.band += 1 }
  }
}

// Does what `promote` would for each batch after number `from`, up to number `to`. It takes one
// step for each band that a sample passes, however many batches there are.
internal fn promote_through<T: Owned>(edit samples: List<Sample<T>>, from: Size, to: Size) {
  proved require have_bands(samples)

  claim have_bands(samples) and samples.size == (old samples).size
  claim every i, sample in samples {
    identical(sample, Sample { ..(old samples)[i], band: sample.band })
  }

  for edit sample in samples { sample.band = band_after(sample.band, from, to) }
}

fn band_after(start: Int, from: Size, to: Size) -> Int {
  proved require 0 <= start < band_limit

  claim start <= result < band_limit

  var band = start, now: Int = from
  while now >> band < to >> band {
    decreases band_limit - band

    // This is the next multiple of 2^band.
    now = ((now >> band) + 1) << band
    band += 1
  }

  band
}

// Drops samples until no more can go without leaving a gap that's wider than `widest_gap`. The
// first and the last always stay.
pub fn compressed<T: Owned>(take samples: List<Sample<T>>, widest_gap: Int) -> List<Sample<T>> {
  spec all = old samples
  spec count = floor_at(all, all.size)
  spec was_ranked = is_ranked(all, count, widest_gap)

  claim are_among(result, all)
  claim result.size <= all.size
  claim if was_ranked { is_ranked(result, count, widest_gap) }
  claim if was_ranked { is_compact(result, widest_gap) }
  claim if was_ranked { is_no_heavier(result, count + 1, all, count + 1, 0) }

  var kept = List<Sample<T>>()
  kept.reserve(samples.size)
  for at, next in take samples {
    // A sample is kept as it is, or not at all.
    invariant are_among(kept, all)

    // Nothing that's kept so far could be dropped.
    invariant if was_ranked { is_compact(kept, widest_gap) }
    invariant if was_ranked { stands_for(kept, all, at) }

    proof if was_ranked {
      weighing_a_moved_sample(kept, next, all, at, ceiling_at(all, at + 1), 0)
    }

    while droppable_from(kept, next, widest_gap) is some(start) {
      invariant (at == 0) == (kept.size == 0) and kept.size <= at
      invariant if was_ranked { starts_well(kept, widest_gap) }
      invariant if was_ranked { is_compact(kept, widest_gap) }
      invariant if was_ranked { stands_for(kept + [next], all, at + 1) }
      invariant if was_ranked and at > 0 {
        kept[kept.size - 1].min_rank < next.min_rank
          and kept[kept.size - 1].max_rank < next.max_rank
          and next.max_rank - kept[kept.size - 1].min_rank <= widest_gap
      }

      decreases kept.size

      proof if was_ranked {
        weighing_a_dropped_run(
          kept,
          start,
          next,
          ceiling_at(all, at + 1),
          all[..at + 1],
          widest_gap,
        )
      }

      kept.truncate(start)
    }

    kept.push(next)
  }

  kept
}

// If the last sample that's kept can be dropped in favor of the next, returns where the run of
// samples that goes with it starts.
fn droppable_from<T: Owned>(kept: [Sample<T>], next: Sample<T>, widest_gap: Int) -> Int? {
  claim if result is some(start) {
    1 <= start < kept.size and next.max_rank - kept[start - 1].min_rank <= widest_gap
  }

  claim if result is some(start) {
    every i in start..kept.size {
      kept[i].band <= next.band and (start == 1 or kept[i].band <= kept[start - 1].band)
    }
  }

  claim if result is none and starts_well(kept, widest_gap) {
    last_has_to_stay(kept, next, widest_gap)
  }

  band = (try kept.last()).band
  if band > next.band { return none }
  for start in reverse 1..kept.size {
    before = kept[start - 1]
    if next.max_rank - before.min_rank > widest_gap { return none }
    if start == 1 or before.band >= band { return start }
  }

  none
}

// Nothing below here is compiled.

// Wherever a sample is between two that are at least as old, those two are too far apart for it to
// go.
pub spec fn is_compact<T: Owned>(samples: [Sample<T>], widest_gap: Int) -> Bool {
  opaque

  every k in 0..samples.size {
    every j in 0..k {
      every i in 0..j {
        if samples[j].band <= samples[i].band and samples[j].band <= samples[k].band {
          samples[k].max_rank - samples[i].min_rank > widest_gap
        }
      }
    }
  }
}

// The same, for the last sample that's kept, when it's followed by the next.
spec fn last_has_to_stay<T: Owned>(kept: [Sample<T>], next: Sample<T>, widest_gap: Int) -> Bool {
  every i in 0..kept.size - 1 {
    if kept[kept.size - 1].band <= kept[i].band and kept[kept.size - 1].band <= next.band {
      next.max_rank - kept[i].min_rank > widest_gap
    }
  }
}

// What's kept of the first `done` samples weighs no more than they did.
spec fn stands_for<T: Owned>(kept: [Sample<T>], all: [Sample<T>], done: Int) -> Bool {
  0 <= done <= all.size
    and is_no_heavier(kept, ceiling_at(all, done), all[..done], ceiling_at(all, done), 0)
}

// Whether a list is true depends only on its samples' values and bounds. So it's still true after
// `promote` or `compressed`.
pub proof fn survivors_stay_true<T: Owned + Copy>(
  before: [Sample<T>],
  after: [Sample<T>],
  stream: [T],
  order: Order<T>,
) {
  require every sample in after {
    any other in before {
      identical(other.value, sample.value)
        and other.min_rank == sample.min_rank
        and other.max_rank == sample.max_rank
    }
  }

  claim if describes(before, stream, order) { describes(after, stream, order) }
}
