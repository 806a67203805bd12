// Makes one list of samples from the lists for two streams.
//
// A value's rank in both streams is its rank in its own, plus the number of the other's values that
// come before it. The other's samples know that number to within the gap that the value falls in.
// So each new gap is one of ours plus one of theirs, and the two lists' errors add up.

import ./order { Order }
import ./samples { Sample }

// Returns every sample of both lists, in order, with its bounds in both streams together. Their
// samples are new to us, so they start in band 0.
internal fn interleaved<T: Owned + Copy>(
  ours: [Sample<T>],
  theirs: [Sample<T>],
  order: Order<T>,
) -> List<Sample<T>> {
  var out = List<Sample<T>>(), i = 0, j = 0
  out.reserve(ours.size + theirs.size)
  while i < ours.size or j < theirs.size {
    max_rank = gap_end(ours, i) + gap_end(theirs, j) - 1
    if j == theirs.size or (i < ours.size and order.at_most(ours[i].value, theirs[j].value)) {
      out.push(Sample { ..ours[i], min_rank: ours[i].min_rank + gap_start(theirs, j), max_rank })
      i += 1
    } else {
      min_rank = theirs[j].min_rank + gap_start(ours, i)
      out.push(Sample { value: theirs[j].value, min_rank, max_rank })
      j += 1
    }
  }

  out
}

// The two ends of the gap before samples[at]. The gap after the last sample is one rank wide.
fn gap_start<T: Owned>(samples: [Sample<T>], at: Int) -> Int {
  if 0 < at <= samples.size { samples[at - 1].min_rank } else { 0 }
}

fn gap_end<T: Owned>(samples: [Sample<T>], at: Int) -> Int {
  if 0 <= at < samples.size { samples[at].max_rank } else { gap_start(samples, samples.size) + 1 }
}
