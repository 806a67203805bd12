// Why promoting, merging and dropping samples keep the young ones light.

part of bands

// Weight depends only on the bounds, and on which samples count as young.
proof fn same_weight<T: Owned>(
  a: [Sample<T>],
  a_band: Int,
  b: [Sample<T>],
  b_band: Int,
  ceiling: Int,
) {
  require a.size == b.size
  require every i in 0..a.size {
    a[i].min_rank == b[i].min_rank
      and a[i].max_rank == b[i].max_rank
      and (a[i].band <= a_band) == (b[i].band <= b_band)
  }

  claim weight(a, ceiling, a_band) == weight(b, ceiling, b_band)

  if a.last() is some(last) {
    prove has_older(a[..a.size - 1], a_band) == has_older(b[..a.size - 1], b_band)
    same_weight(a[..a.size - 1], a_band, b[..a.size - 1], b_band, last.max_rank)
  }
}

proof fn no_weight_below_zero<T: Owned>(samples: [Sample<T>], ceiling: Int) {
  require every sample in samples { sample.band >= 0 }
  claim weight(samples, ceiling, -1) == 0

  if samples.last() is some(last) {
    no_weight_below_zero(samples[..samples.size - 1], last.max_rank)
  }
}

// Promoting the samples makes just enough allowance for the batch that's then merged in.
pub proof fn a_batch_stays_light<T: Owned>(
  before: [Sample<T>],
  aged: [Sample<T>],
  after: [Sample<T>],
  count: Int,
  batch_number: Size,
  batch_size: Int,
) {
  require batch_number > 0, have_aged(before, aged, batch_number), have_bands(before)
  require are_light(before, count, batch_number - 1, batch_size)
  require is_no_heavier(after, count + batch_size + 1, aged, count + 1, 3 * batch_size)
  claim are_light(after, count + batch_size, batch_number, batch_size)

  no_weight_below_zero(before, count + 1)
  prove every band in 0..band_limit {
    weight(aged, count + 1, band) + 3 * batch_size <= 3 * batch_size * span(band, batch_number)
  } by {
    was = if band <= batch_number.trailing_zeros() { band - 1 } else { band }
    same_weight(aged, band, before, was, count + 1)
    span_after_a_batch(band, batch_number)
  }
}

pub proof fn survivors_stay_light<T: Owned>(
  before: [Sample<T>],
  after: [Sample<T>],
  count: Int,
  batches: Int,
  batch_size: Int,
) {
  require are_light(before, count, batches, batch_size),
    is_no_heavier(after, count + 1, before, count + 1, 0)
  claim are_light(after, count, batches, batch_size)
}

// A new sample has one rank below it and one above.
pub proof fn weighing_a_new_sample<T: Owned>(
  out: [Sample<T>],
  new: Sample<T>,
  before: [Sample<T>],
  ceiling: Int,
  extra: Int,
) {
  require is_no_heavier(out, new.max_rank, before, ceiling, extra)
  require new.band == 0, new.min_rank == floor_at(out, out.size) + 1
  claim is_no_heavier(out + [new], new.max_rank + 1, before, ceiling, extra + 3)
}

// A sample weighs the same in both lists if it and its neighbors' bounds have moved up together.
pub proof fn weighing_a_moved_sample<T: Owned>(
  out: [Sample<T>],
  moved: Sample<T>,
  before: [Sample<T>],
  at: Int,
  ceiling: Int,
  extra: Int,
) {
  spec sample = before[at]
  spec shift = moved.max_rank - sample.max_rank

  require 0 <= at < before.size
  require is_no_heavier(out, moved.max_rank, before[..at], sample.max_rank, extra)
  require moved.band == sample.band
  require moved.min_rank - floor_at(out, out.size) == sample.min_rank - floor_at(before, at)

  claim is_no_heavier(out + [moved], ceiling + shift, before[..at + 1], ceiling, extra)
}

// The samples from `start` on don't lower the weight, and if they're all young, it has their ranks.
proof fn weight_of_a_run<T: Owned>(
  samples: [Sample<T>],
  start: Int,
  ceiling: Int,
  band: Int,
  widest_gap: Int,
) {
  spec head = samples[..start]
  spec gained = weight(samples, ceiling, band) - weight(head, samples[start].max_rank, band)

  require starts_well(samples, widest_gap), 1 <= start < samples.size
  require samples[samples.size - 1].max_rank <= ceiling

  claim gained >= 0
  claim if every i in start..samples.size { samples[i].band <= band } {
    gained
      >= 2 * (floor_at(samples, samples.size) - floor_at(samples, start))
        + if has_older(head, band) { ceiling - samples[start].max_rank } else { 0 }
  }

  decreases samples.size

  rest = samples[..samples.size - 1]
  if start < rest.size {
    weight_of_a_run(rest, start, samples[rest.size].max_rank, band, widest_gap)
  }
}

// A run's ranks pass to the samples on either side, which are no younger.
pub proof fn weighing_a_dropped_run<T: Owned>(
  kept: [Sample<T>],
  start: Int,
  next: Sample<T>,
  ceiling: Int,
  before: [Sample<T>],
  widest_gap: Int,
) {
  spec head = kept[..start]

  require starts_well(kept, widest_gap), 1 <= start < kept.size
  require kept[kept.size - 1].max_rank < next.max_rank
  require every i in start..kept.size {
    kept[i].band <= next.band and (start == 1 or kept[i].band <= kept[start - 1].band)
  }

  require is_no_heavier(kept + [next], ceiling, before, ceiling, 0)

  claim is_no_heavier(head + [next], ceiling, before, ceiling, 0)

  prove every band in 0..band_limit {
    has_older(head + [next], band) == has_older(kept + [next], band)
      and weight(head + [next], ceiling, band) <= weight(kept + [next], ceiling, band)
  } by {
    weight_of_a_run(kept, start, next.max_rank, band, widest_gap)
  }
}
