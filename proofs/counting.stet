// Why there are only a few samples in each band, and only a few bands.
//
// Take a sample, and the nearest one on each side that's at least as old. Those two are more than
// the widest gap apart, or it would have been dropped. So the young samples between them have more
// weight than its room. A band has only so much weight, and that's about the batch size times its
// room.

part of bands

// The position of the last sample before `end` that's in this band or an older one, or else -1.
spec fn last_as_old<T: Owned>(samples: [Sample<T>], end: Int, band: Int) -> Int {
  claim -1 <= result < max(end, 0) and result < samples.size
  claim if result >= 0 { samples[result].band >= band }
  decreases max(end, 0)

  if end <= 0 or end > samples.size { return -1 }
  if samples[end - 1].band >= band { end - 1 } else { last_as_old(samples, end - 1, band) }
}

// The weight that the band's samples before `end` are known to have, given where the next gap ends.
spec fn weight_needed<T: Owned>(
  samples: [Sample<T>],
  end: Int,
  ceiling: Int,
  band: Int,
  room: Int,
) -> Int {
  last = last_as_old(samples, end, band)
  if last < 0 { return 0 }
  previous = last_as_old(samples, last, band)
  is_past_older = has_older(samples[..end], band)

  // The first of the band's samples may have no neighbor before it, and the one before the first
  // older sample may have no weight above it.
  excused = if is_past_older { 2 } else { 1 }
  counted = samples[..end].count(sample => sample.band == band) - excused
  since = 2 * (samples[end - 1].min_rank - samples[last].min_rank)
  if samples[last].band > band or previous < 0 { return counted * room + since }

  // The last one hasn't met its neighbor yet, so it has just the weight so far.
  below = samples[last].min_rank - samples[previous].min_rank
  above = if is_past_older { ceiling - samples[last].max_rank } else { 0 }
  (counted - 1) * room + since + below + above
}

proof fn samples_need_weight<T: Owned>(
  samples: [Sample<T>],
  end: Int,
  ceiling: Int,
  band: Int,
  room: Int,
  widest_gap: Int,
) {
  require starts_well(samples, widest_gap), is_compact(samples, widest_gap)
  require every sample in samples {
    if sample.band == band { sample.max_rank - sample.min_rank + room < widest_gap }
  }

  require 0 <= end <= samples.size, room >= 0, end == 0 or samples[end - 1].max_rank <= ceiling

  claim weight_needed(samples, end, ceiling, band, room) <= weight(samples[..end], ceiling, band)
  claim if last_as_old(samples, end, band) < 0 {
    samples[..end].count(sample => sample.band == band) == 0 and not has_older(samples[..end], band)
  }

  decreases end

  if end > 0 {
    next = samples[end - 1]
    samples_need_weight(samples, end - 1, next.max_rank, band, room, widest_gap)

    last = last_as_old(samples, end - 1, band)
    previous = last_as_old(samples, last, band)
    if next.band >= band and previous >= 0 and samples[last].band == band {
      // This is the neighbor that the last one was waiting for, and it's far from the other one.
      prove next.max_rank - samples[previous].min_rank > widest_gap
    }
  }
}

proof fn a_band_is_small<T: Owned>(
  samples: [Sample<T>],
  count: Int,
  batches: Size,
  batch_size: Int,
  widest_gap: Int,
  band: Int,
) {
  require are_well_kept(samples, count, batches, batch_size, widest_gap), 0 <= band < band_limit
  claim samples.count(sample => sample.band == band) <= 6 * batch_size

  spans_grow(band, batches)
  space = room(band, batches)
  members = samples.count(sample => sample.band == band)
  samples_need_weight(samples, samples.size, count + 1, band, space, widest_gap)

  // All but three of the members need their room in weight.
  prove (members - 3) * space <= weight(samples, count + 1, band)

  // There's only so much of that.
  prove weight(samples, count + 1, band) <= 3 * batch_size * span(band, batches)

  // That's at most 4.5 batches for each unit of room. A batch is at least 2, which covers the
  // three.
  prove 2 * (members - 3) <= 9 * batch_size
}

proof fn young_bands_are_small<T: Owned>(
  samples: [Sample<T>],
  count: Int,
  batches: Size,
  batch_size: Int,
  widest_gap: Int,
  bands: Int,
) {
  require are_well_kept(samples, count, batches, batch_size, widest_gap), 0 <= bands <= band_limit
  claim samples.count(sample => sample.band < bands) <= 6 * batch_size * bands
  decreases bands

  if bands > 0 {
    young_bands_are_small(samples, count, batches, batch_size, widest_gap, bands - 1)
    a_band_is_small(samples, count, batches, batch_size, widest_gap, bands - 1)
  }
}

pub proof fn samples_are_few<T: Owned>(
  samples: [Sample<T>],
  count: Int,
  batches: Size,
  batch_size: Int,
  allowed: Size,
) {
  require are_well_kept(samples, count, batches, batch_size, 2 * allowed + 1)
  claim samples.size <= 6 * batch_size * (allowed.bit_width() + 1)

  bands = allowed.bit_width() + 1

  // A sample's room doubles with each band, and has to fit in a gap.
  prove every sample in samples { sample.band < bands }
  young_bands_are_small(samples, count, batches, batch_size, 2 * allowed + 1, bands)
}
