// Why a sample's band stays in range, and its room grows with its band.

part of bands

// A band and the younger ones gain the new batch, and lose that band's batches if they move up.
proof fn span_after_a_batch(band: Int, batch_number: Size) {
  require 0 <= band < band_limit, batch_number > 0
  claim span(band, batch_number)
      == 1 + span(
        if band <= batch_number.trailing_zeros() { band - 1 } else { band },
        batch_number - 1,
      ) by {
    // A band moves up at each multiple of 2^band.
    prove (band <= batch_number.trailing_zeros()) == (batch_number % (1 << band) == 0)
  }
}

proof fn spans_grow(band: Int, batches: Size) {
  require 0 <= band < band_limit
  claim 0 <= span(band - 1, batches) < span(band, batches) <= 3 * span(band - 1, batches) + 1
}

proof fn room_after_a_batch(band: Int, batch_number: Size) {
  require 0 <= band < band_limit, batch_number > 0
  claim 0 <= promoted(band, batch_number) < band_limit
  claim room(promoted(band, batch_number), batch_number) <= room(band, batch_number - 1) + 2

  span_after_a_batch(band, batch_number)
}

// A batch takes three steps, and each has a lemma below. The bands stay in range in any summary,
// and one whose samples had room still has it.

pub proof fn aging_keeps_bands_and_room<T: Owned>(
  before: [Sample<T>],
  after: [Sample<T>],
  batch_number: Size,
  widest_gap: Int,
) {
  require batch_number > 0, have_aged(before, after, batch_number), have_bands(before)

  claim have_bands(after)
  claim if have_room(before, batch_number - 1, widest_gap) {
    have_room(after, batch_number, widest_gap + 2)
  }

  prove every i in 0..after.size {
    0 <= after[i].band < band_limit
      and room(after[i].band, batch_number) <= room(before[i].band, batch_number - 1) + 2
  } by {
    room_after_a_batch(before[i].band, batch_number)
  }
}

// After a batch has been merged, there's room in any gap that's two ranks wider.
pub proof fn merging_keeps_bands_and_room<T: Owned>(
  before: [Sample<T>],
  after: [Sample<T>],
  batches: Int,
  old_gap: Int,
  new_gap: Int,
) {
  require have_bands(before), new_gap >= old_gap + 2
  require every sample in after { comes_from(sample, before, old_gap) }

  claim have_bands(after)
  claim if have_room(before, batches, old_gap + 2) { have_room(after, batches, new_gap) }
}

pub proof fn dropping_keeps_bands_and_room<T: Owned>(
  before: [Sample<T>],
  after: [Sample<T>],
  batches: Int,
  widest_gap: Int,
) {
  require have_bands(before), are_among(after, before)

  claim have_bands(after)
  claim if have_room(before, batches, widest_gap) { have_room(after, batches, widest_gap) }
}
