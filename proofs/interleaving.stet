// Why `interleaved` keeps every sample's bounds true, a step at a time.

part of interleaving

// A value belongs in the gap before samples[at].
spec fn falls_at<T: Owned + Copy>(
  samples: [Sample<T>],
  at: Int,
  value: T,
  order: Order<T>,
) -> Bool {
  0 <= at <= samples.size
    and (at == 0 or order.at_most(samples[at - 1].value, value))
    and (at == samples.size or order.at_most(value, samples[at].value))
}

proof fn gaps_rise<T: Owned>(samples: [Sample<T>], count: Int, widest_gap: Int, at: Int) {
  require is_ranked(samples, count, widest_gap), 0 <= at <= samples.size

  claim 1 <= ceiling_at(samples, at) - floor_at(samples, at) <= widest_gap
  claim at > 0 or ceiling_at(samples, at) == 1
  claim if at < samples.size {
    floor_at(samples, at) < floor_at(samples, at + 1) <= ceiling_at(samples, at)
      and ceiling_at(samples, at) < ceiling_at(samples, at + 1)
  }
}

// However ties are broken, a value has a rank in the gap that it falls in.
proof fn counts_in_a_gap<T: Owned + Copy>(
  samples: [Sample<T>],
  source: Source<T>,
  at: Int,
  value: T,
  order: Order<T>,
) {
  require order.is_consistent(), describes(samples, source.stream, order)
  require is_ranked(samples, source.stream.size, source.widest_gap)
  require falls_at(samples, at, value, order)

  claim order.count_at_most(source.stream, value) >= floor_at(samples, at)
  claim order.count_below(source.stream, value) < ceiling_at(samples, at)

  if at > 0 {
    order.counts_rise(source.stream, samples[at - 1].value, value)
  }

  if at < samples.size { order.counts_rise(source.stream, value, samples[at].value) }
}

// A sample is true of its own stream, and belongs in the gap on either side of it.
proof fn a_sample_is_between_gaps<T: Owned + Copy>(
  samples: [Sample<T>],
  source: Source<T>,
  at: Int,
  order: Order<T>,
) {
  spec value = samples[at].value

  require describes(samples, source.stream, order), starts_well(samples, source.widest_gap)
  require 0 <= at < samples.size

  claim falls_at(samples, at, value, order) and falls_at(samples, at + 1, value, order)
  claim order.lies_within(source.stream, value, samples[at].min_rank, samples[at].max_rank)
}

// What an interleaving starts from.
spec data Pair<T: Owned + Copy> {
  ours: List<Sample<T>>,
  theirs: List<Sample<T>>,
  our: Source<T>,
  their: Source<T>,
}

spec fn Pair.widest_gap(self) -> Int { @our.widest_gap + @their.widest_gap - 1 }
spec fn Pair.floor(self, i: Int, j: Int) -> Int { floor_at(@ours, i) + floor_at(@theirs, j) }

spec fn Pair.ceiling(self, i: Int, j: Int) -> Int {
  ceiling_at(@ours, i) + ceiling_at(@theirs, j) - 1
}

spec fn Pair.starts_ranked(self) -> Bool {
  is_ranked(@ours, @our.stream.size, @our.widest_gap)
    and is_ranked(@theirs, @their.stream.size, @their.widest_gap)
}

spec fn Pair.starts_true(self, order: Order<T>) -> Bool {
  order.is_consistent()
    and describes(@ours, @our.stream, order)
    and describes(@theirs, @their.stream, order)
}

// The output is right for our first i samples and their first j.
spec fn Pair.has_reached(self, out: [Sample<T>], i: Int, j: Int, order: Order<T>) -> Bool {
  opaque

  if not (0 <= i <= @ours.size and 0 <= j <= @theirs.size and out.size == i + j) { return false }
  if out.size == 0 { return true }
  last = out[out.size - 1]
  starts_well(out, @widest_gap())
    and last.min_rank == @floor(i, j)
    and last.max_rank < @ceiling(i, j)
    and if @starts_true(order) {
      describes(out, @our.stream + @their.stream, order)
        and falls_at(@ours, i, last.value, order)
        and falls_at(@theirs, j, last.value, order)
    }
}

proof fn passing_one_of_ours<T: Owned + Copy>(
  pair: Pair<T>,
  out: [Sample<T>],
  i: Int,
  j: Int,
  next: Sample<T>,
  order: Order<T>,
) {
  require pair.starts_ranked(), pair.has_reached(out, i, j, order)
  require 0 <= i < pair.ours.size, 0 <= j <= pair.theirs.size
  require j == pair.theirs.size or order.at_most(pair.ours[i].value, pair.theirs[j].value)
  require identical(next.value, pair.ours[i].value)
  require next.min_rank == pair.floor(i + 1, j), next.max_rank == pair.ceiling(i, j)

  claim pair.has_reached(out + [next], i + 1, j, order)

  gaps_rise(pair.ours, pair.our.stream.size, pair.our.widest_gap, i)
  gaps_rise(pair.theirs, pair.their.stream.size, pair.their.widest_gap, j)
  pushing_keeps_ranks(out, next, pair.widest_gap())
  if pair.starts_true(order) {
    a_sample_is_between_gaps(pair.ours, pair.our, i, order)
    counts_in_a_gap(pair.theirs, pair.their, j, next.value, order)
    order.counts_add_up(pair.our.stream, pair.their.stream, next.value)
    pushing_keeps_truth(out, next, pair.our.stream + pair.their.stream, pair.widest_gap(), order)
  }
}

proof fn passing_one_of_theirs<T: Owned + Copy>(
  pair: Pair<T>,
  out: [Sample<T>],
  i: Int,
  j: Int,
  next: Sample<T>,
  order: Order<T>,
) {
  require pair.starts_ranked(), pair.has_reached(out, i, j, order)
  require 0 <= i <= pair.ours.size, 0 <= j < pair.theirs.size
  require i == pair.ours.size or not order.at_most(pair.ours[i].value, pair.theirs[j].value)
  require identical(next.value, pair.theirs[j].value)
  require next.min_rank == pair.floor(i, j + 1), next.max_rank == pair.ceiling(i, j)

  claim pair.has_reached(out + [next], i, j + 1, order)

  gaps_rise(pair.ours, pair.our.stream.size, pair.our.widest_gap, i)
  gaps_rise(pair.theirs, pair.their.stream.size, pair.their.widest_gap, j)
  pushing_keeps_ranks(out, next, pair.widest_gap())
  if pair.starts_true(order) {
    a_sample_is_between_gaps(pair.theirs, pair.their, j, order)
    if i < pair.ours.size { a_sample_is_between_gaps(pair.ours, pair.our, i, order) }
    counts_in_a_gap(pair.ours, pair.our, i, next.value, order)
    order.counts_add_up(pair.our.stream, pair.their.stream, next.value)
    pushing_keeps_truth(out, next, pair.our.stream + pair.their.stream, pair.widest_gap(), order)
  }
}
