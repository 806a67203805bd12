// Makes one list of samples from the lists for two streams.
//
// A value's rank in both streams is its rank in its own, plus the number of the other's values that
// come before it. The other's samples know that number to within the gap that the value falls in.
// So each new gap is one of ours plus one of theirs, and the two lists' errors add up.

part proofs/interleaving

import ./bands { have_bands }
import ./order { Order }
import ./samples {
  Sample, ceiling_at, describes, floor_at, is_ranked, pushing_keeps_ranks, pushing_keeps_truth,
  starts_well,
}

// What a list of samples stands for, and the limit on its gaps.
pub spec data Source<T: Owned + Copy> { stream: List<T>, widest_gap: Int }

// Returns every sample of both lists, in order, with its bounds in both streams together. Their
// samples are new to us, so they start in band 0.
internal fn interleaved<T: Owned + Copy>(
  ours: [Sample<T>],
  theirs: [Sample<T>],
  order: Order<T>,
  // Only the claims read these.
  our: ProofOnly<Source<T>>,
  their: ProofOnly<Source<T>>,
) -> List<Sample<T>> {
  spec count = our.stream.size + their.stream.size

  proved require is_ranked(ours, our.stream.size, our.widest_gap)
  proved require is_ranked(theirs, their.stream.size, their.widest_gap)
  proved require count <= Size.largest()

  claim result.size == ours.size + theirs.size
  claim is_ranked(result, count, our.widest_gap + their.widest_gap - 1)
  claim if order.is_consistent()
      and describes(ours, our.stream, order)
      and describes(theirs, their.stream, order) {
    describes(result, our.stream + their.stream, order)
  }

  claim if have_bands(ours) { have_bands(result) }

  spec pair = Pair { ours, theirs, our, their }
  var out = List<Sample<T>>(), i = 0, j = 0
  out.reserve(ours.size + theirs.size)
  while i < ours.size or j < theirs.size {
    // The output so far is right. Each lemma below carries that past one push.
    invariant 0 <= i <= ours.size and 0 <= j <= theirs.size and out.size == i + j
    invariant pair.has_reached(out, i, j, order)
    invariant if have_bands(ours) { have_bands(out) }
    decreases ours.size + theirs.size - i - j

    max_rank = gap_end(ours, i) + gap_end(theirs, j) - 1
    if j == theirs.size or (i < ours.size and order.at_most(ours[i].value, theirs[j].value)) {
      next = Sample { ..ours[i], min_rank: ours[i].min_rank + gap_start(theirs, j), max_rank }
      proof passing_one_of_ours(pair, out, i, j, next, order)
      out.push(next)
      i += 1
    } else {
      min_rank = theirs[j].min_rank + gap_start(ours, i)
      next = Sample { value: theirs[j].value, min_rank, max_rank }
      proof passing_one_of_theirs(pair, out, i, j, next, order)
      out.push(next)
      j += 1
    }
  }

  out
}

// The two ends of the gap before samples[at]. The gap after the last sample is one rank wide.
fn gap_start<T: Owned>(samples: [Sample<T>], at: Int) -> Int {
  claim result == floor_at(samples, at)

  if 0 < at <= samples.size { samples[at - 1].min_rank } else { 0 }
}

fn gap_end<T: Owned>(samples: [Sample<T>], at: Int) -> Int {
  claim result == ceiling_at(samples, at)

  if 0 <= at < samples.size { samples[at].max_rank } else { gap_start(samples, samples.size) + 1 }
}
