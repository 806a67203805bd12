import ./suites/helpers { is_at_most, samples_of }

fn together(ours: [Sample<Int>], theirs: [Sample<Int>]) -> List<Sample<Int>> {
  unread: ProofOnly<Source<Int>> = proof_only(Source { stream: [], widest_gap: 0 })
  interleaved(ours, theirs, Order { at_most: is_at_most }, unread, unread)
}

test "an empty list changes no bounds" {
  samples = samples_of([(10, 1, 1), (20, 3, 5), (30, 8, 8)])
  expect together(samples, []) == samples and together([], samples) == samples
}

test "a sample gains the ranks of the gap that it falls in" {
  ours = samples_of([(10, 1, 1), (20, 3, 5), (30, 8, 8)])
  theirs = samples_of([(15, 1, 1), (40, 4, 4)])
  expect together(ours, theirs)
    == samples_of([(10, 1, 1), (15, 2, 5), (20, 4, 8), (30, 9, 11), (40, 12, 12)])
}

test "their samples go after our equal ones" {
  samples = samples_of([(7, 1, 1), (7, 4, 4)])
  expect together(samples, samples) == samples_of([(7, 1, 1), (7, 4, 4), (7, 5, 5), (7, 8, 8)])
}

test "our samples keep their bands, and theirs start again" {
  ours = [Sample { value: 1, min_rank: 1, max_rank: 1, band: 3 }]
  theirs = [Sample { value: 2, min_rank: 1, max_rank: 1, band: 5 }]
  expect together(ours, theirs).map(sample => sample.band) == [3, 0]
}
