// Drops the samples that a summary can do without.
//
// Dropping any sample whose neighbors are close enough would be just as accurate. But Greenwald and
// Khanna's logarithmic bound on memory rests on two more rules, which are about the samples' ages:
// - A sample is only dropped if the next one is in the same band or an older one.
// - It takes with it the whole run of younger samples just before it, or else it stays.

import ./samples { Sample }

// Moves samples up a band as they age. Those in band b move at each batch whose number is a
// multiple of 2^b, so each band lasts about twice as long as the one before, and is never split up.
pub fn promote<T: Owned>(edit samples: List<Sample<T>>, batch_number: Int) {
  highest_due = batch_number.trailing_zeros()
  for edit sample in samples {
    if sample.band <= highest_due { sample.band += 1 }
  }
}

// Drops samples until no more can go without leaving a gap that's wider than `widest_gap`. The
// first and the last always stay.
pub fn compressed<T: Owned>(take samples: List<Sample<T>>, widest_gap: Int) -> List<Sample<T>> {
  var kept = List<Sample<T>>()
  kept.reserve(samples.size)
  for next in take samples {
    while droppable_from(kept, next, widest_gap) is some(start) { kept.truncate(start) }
    kept.push(next)
  }

  kept
}

// If the last sample that's kept can be dropped in favor of the next, returns where the run of
// samples that goes with it starts.
fn droppable_from<T: Owned>(kept: [Sample<T>], next: Sample<T>, widest_gap: Int) -> Int? {
  band = (try kept.last()).band
  if band > next.band { return none }
  for start in reverse 1..kept.size {
    before = kept[start - 1]
    if next.max_rank - before.min_rank > widest_gap { return none }
    if start == 1 or before.band >= band { return start }
  }

  none
}
