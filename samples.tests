import ./suites/helpers { is_at_most, samples_of }

fn ascending() -> Order<Int> { Order { at_most: is_at_most } }

fn with_batch(take samples: List<Sample<Int>>, batch: [Int]) -> List<Sample<Int>> {
  merged(samples, batch, ascending(), proof_only(History { values: [] }), proof_only(0))
}

test "the first batch gets exact ranks" {
  expect with_batch([], [5, 7, 7]) == samples_of([(5, 1, 1), (7, 2, 2), (7, 3, 3)])
}

test "a new value takes its bounds from its neighbors, and moves those after it up" {
  samples = samples_of([(10, 1, 1), (20, 3, 5), (30, 8, 8)])
  expect with_batch(samples, [15, 25])
    == samples_of([(10, 1, 1), (15, 2, 5), (20, 4, 6), (25, 5, 9), (30, 10, 10)])
}

test "a new minimum and a new maximum get exact ranks" {
  samples = samples_of([(10, 1, 1), (30, 8, 8)])
  expect with_batch(samples, [0, 40])
    == samples_of([(0, 1, 1), (10, 2, 2), (30, 9, 9), (40, 10, 10)])
}

test "a new value goes after its equals" {
  samples = samples_of([(10, 1, 1), (30, 8, 8)])
  expect with_batch(samples, [10, 30])
    == samples_of([(10, 1, 1), (10, 2, 8), (30, 9, 9), (30, 10, 10)])
}

test "the nearest sample is the one with the least error in the worst case" {
  samples = samples_of([(10, 1, 1), (20, 3, 5), (30, 8, 8)])
  expect [1, 2, 3, 4, 5, 6, 7, 8].map(rank => nearest(samples, rank)) == [0, 0, 0, 1, 1, 2, 2, 2]
}

fn below(samples: [Sample<Int>], value: Int) -> Int {
  estimate_below(samples, value, ascending(), proof_only(History { values: [] }), proof_only(0))
}

test "the estimate of what's below a value is the middle of its gap" {
  samples = samples_of([(10, 1, 1), (20, 3, 6), (30, 10, 10)])
  expect [5, 10, 15, 20, 25, 30, 35].map(value => below(samples, value)) == [0, 0, 3, 3, 6, 6, 10]
}
