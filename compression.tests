// Returns samples with exact ranks, each of which has its rank as its value.
fn samples_in(bands: [Int]) -> List<Sample<Int>> {
  List.filled_by(bands.size, i => Sample {
    value: i + 1,
    min_rank: i + 1,
    max_rank: i + 1,
    band: bands[i],
  })
}

fn survivors(bands: [Int], widest_gap: Int) -> List<Int> {
  compressed(samples_in(bands), widest_gap).map(sample => sample.value)
}

test "samples go while the gaps that they leave are narrow enough" {
  expect survivors([0, 0, 0, 0, 0, 0, 0], 1) == [1, 2, 3, 4, 5, 6, 7]
  expect survivors([0, 0, 0, 0, 0, 0, 0], 3) == [1, 4, 7]
}

test "the first and the last always stay" {
  expect survivors([], 9) == [] and survivors([0], 9) == [1]
  expect survivors([0, 1, 2, 3], 9) == [1, 4]
}

test "a sample isn't dropped in favor of a younger one" {
  expect survivors([3, 2, 1, 0], 9) == [1, 2, 3, 4]
}

test "a sample goes with the younger ones before it, or not at all" {
  kept = samples_in([2, 2, 0, 1])
  next = Sample { value: 5, min_rank: 5, max_rank: 5, band: 1 }
  expect droppable_from(kept, next, 3) == 2
  expect droppable_from(kept, next, 2) is none
}

test "a sample's band is about the logarithm of its age, and never below a younger one's" {
  var samples = List<Sample<Int>>()
  for batch_number in 1..=300 {
    promote(edit samples, batch_number)
    samples.append(samples_in([0]))
    for i, sample in samples {
      age = samples.size - 1 - i
      expect (1 << sample.band) / 2 <= age < 2 << sample.band
      expect i == 0 or samples[i - 1].band >= sample.band
    }
  }
}

test "promoting through many batches at once is the same as one at a time" {
  from = each(0, 1, 6, 64, 127, (1 << 56) - 200)
  bands = [0, 1, 2, 3, 6, 7, 55, 56, 59]
  var in_turn = samples_in(bands)
  for to in from..=from + 200 {
    if to > from { promote(edit in_turn, to) }
    var at_once = samples_in(bands)
    promote_through(edit at_once, from, to)
    expect at_once == in_turn
  }
}

type Band = Int where 0 <= it <= 3
type Gap = Int where 1 <= it <= 12

// The bound on memory assumes this, so it's worked out here from the rules alone.
test "one pass leaves nothing that could still be dropped" (bands: List<Band>, widest_gap: Gap) {
  kept = compressed(samples_in(bands.map(band => Int(band))), widest_gap)
  for i in 1..kept.size - 1 {
    stays = kept[..i].find_last_where(sample => sample.band >= kept[i].band) else 0
    expect kept[i].band > kept[i + 1].band
      or kept[i + 1].max_rank - kept[stays].min_rank > widest_gap
  }
}
