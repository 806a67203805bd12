// What a sample's band says about its age, and why that bounds the number of samples. Nothing in
// this module is compiled.

part proofs/aging, proofs/counting, proofs/weighing

import ./compression { is_compact }
import ./samples { Sample, are_among, floor_at, is_ranked, starts_well }

// No sample gets this old, since the count is at most 2^56.
pub const band_limit = 60

pub spec fn have_bands<T: Owned>(samples: [Sample<T>]) -> Bool {
  opaque

  every sample in samples { 0 <= sample.band < band_limit }
}

// How many of the latest batches are in this band or a younger one, after some number of batches.
pub spec fn span(band: Int, batches: Int) -> Int {
  opaque

  if band < 0 { 0 } else { (1 << band) + batches % (1 << band) }
}

// A sample's bounds never move apart, while each batch lets a gap be two ranks wider. So the older
// a sample is, the more room there is around it.
pub spec fn room(band: Int, batches: Int) -> Int { 2 * span(band - 1, batches) + 2 }

pub spec fn have_room<T: Owned>(samples: [Sample<T>], batches: Int, widest_gap: Int) -> Bool {
  opaque

  every sample in samples {
    sample.max_rank - sample.min_rank + room(sample.band, batches) < widest_gap
  }
}

// The band that a sample moves to when this batch arrives.
pub spec fn promoted(band: Int, batch_number: Size) -> Int {
  if band <= batch_number.trailing_zeros() { band + 1 } else { band }
}

// The samples are the same, but a batch older.
pub spec fn have_aged<T: Owned>(
  before: [Sample<T>],
  after: [Sample<T>],
  batch_number: Size,
) -> Bool {
  after.size == before.size and every i, sample in after {
    identical(sample, Sample { ..before[i], band: promoted(before[i].band, batch_number) })
  }
}

// A sample is new and fits in a gap, or else it has the band and the spread of an earlier one.
pub spec fn comes_from<T: Owned>(sample: Sample<T>, before: [Sample<T>], widest_gap: Int) -> Bool {
  spread = sample.max_rank - sample.min_rank
  (sample.band == 0 and spread < widest_gap) or any other in before {
    other.band == sample.band and other.max_rank - other.min_rank == spread
  }
}

pub spec fn has_older<T: Owned>(samples: [Sample<T>], band: Int) -> Bool {
  any sample in samples { sample.band > band }
}

// Adds up the ranks that belong to the samples in this band and the younger ones. Each has those
// from the last `min_rank` to its own, which count twice, and those from its `max_rank` to the
// next, which for the last sample is `ceiling`. So a new value weighs at most 3.
//
// The second part is left out until there's an older sample, since a young minimum may be followed
// by the ranks of old samples that were dropped.
pub spec fn weight<T: Owned>(samples: [Sample<T>], ceiling: Int, band: Int) -> Int {
  last = samples.last() else return 0
  rest = samples[..samples.size - 1]
  below = last.min_rank - floor_at(rest, rest.size)
  above = if has_older(rest, band) { ceiling - last.max_rank } else { 0 }
  weight(rest, last.max_rank, band) + if last.band <= band { 2 * below + above } else { 0 }
}

// In every band, one list weighs at most `extra` more than another. Each has its own ceiling.
pub spec fn is_no_heavier<T: Owned>(
  after: [Sample<T>],
  after_ceiling: Int,
  before: [Sample<T>],
  before_ceiling: Int,
  extra: Int,
) -> Bool {
  opaque

  every band in 0..band_limit {
    has_older(after, band) == has_older(before, band)
      and weight(after, after_ceiling, band) <= weight(before, before_ceiling, band) + extra
  }
}

// Young samples only stand for young values, so they weigh no more than their batches did when new.
pub spec fn are_light<T: Owned>(
  samples: [Sample<T>],
  count: Int,
  batches: Int,
  batch_size: Int,
) -> Bool {
  opaque

  every band in 0..band_limit {
    weight(samples, count + 1, band) <= 3 * batch_size * span(band, batches)
  }
}

// These are all the facts that the bound on the number of samples needs.
pub spec fn are_well_kept<T: Owned>(
  samples: [Sample<T>],
  count: Int,
  batches: Int,
  batch_size: Int,
  widest_gap: Int,
) -> Bool {
  batch_size >= 2
    and is_ranked(samples, count, widest_gap)
    and is_compact(samples, widest_gap)
    and have_bands(samples)
    and have_room(samples, batches, widest_gap)
    and are_light(samples, count, batches, batch_size)
}
