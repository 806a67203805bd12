// Checks that a summary survives being saved, and that a damaged snapshot is refused.
import json
import quantiles { CountTooLarge, RankError, RestoreError, Sample, Snapshot, Summary }
import ./helpers {
  Arrival, Nudge, Percent, counting, error_of, expect_same_answers, is_in_key_order, keys_of,
  stream_of, summary_of, through_json,
}

test "a restored summary answers as the original does, before and after more values" {
  var a = summary_of(0.01, counting(1, 1_050))
  var b = through_json(a)
  expect_same_answers(a, b, counting(0, 5_002))

  for value in reverse 1_051..=5_000 {
    a.add(value)
    b.add(value)
  }

  expect_same_answers(a, b, counting(0, 5_002))
}

test "an empty summary is restored with its error" {
  error: RankError = each(0.000000001, 0.01, 0.999999999)
  restored = through_json(Summary<Int>.new(error))
  expect restored.count == 0 and restored.error == error and restored.min() is none
}

type Step = add(List<i8>) | take_in(List<i8>) | take_in_a_copy | restart

test "a summary that's restored at any points goes on as the original does" (
  percent: Percent,
  steps: List<Step>,
) {
  error = error_of(percent)
  var original = Summary<i8>.new(error), restored = Summary<i8>.new(error)
  for step in steps {
    match step {
      :add(values) => for value in values {
        original.add(value)
        restored.add(value)
      }
      :take_in(values) => {
        other = summary_of(error, values)
        original.combine(other)
        restored.combine(through_json(other))
      }
      // With the same error, what it holds may double each time.
      :take_in_a_copy => if original.count < 1000 {
        original.combine(original)
        restored.combine(restored)
      }
      :restart => restored = through_json(restored)
    }

    expect_same_answers(original, restored, [-128, -50, -1, 0, 1, 50, 127])
  }
}

test "a restored summary drops the same samples as the original, whatever the arrival order" {
  var original = Summary<Int>.new(0.03), restored = Summary<Int>.new(0.03)
  for i, part in stream_of(each(Arrival.all), 10_000).chunks(250) {
    if i % 3 == 0 {
      original.combine(summary_of(0.01, part))
      restored.combine(through_json(summary_of(0.01, part)))
    } else {
      for value in part {
        original.add(value)
        restored.add(value)
      }
    }

    expect_same_answers(original, restored, part)
    restored = through_json(restored)
  }
}

test "floats come back from JSON bit for bit" (offered: List<F64>) {
  values = (offered + [-0.0, F64.infinity(), -F64.infinity()]).filter(value => not value.is_nan())
  summary = summary_of(0.2, values)
  cuts = summary.partition(values.size) else []
  restored_cuts = through_json(summary).partition(values.size) else []
  expect restored_cuts.map(cut => cut.bits()) == cuts.map(cut => cut.bits())
}

// Snapshots outlive the program that wrote them, so this text has to go on being read.
test "version 1 is written and read like this" {
  text = `{"version":1,"error":0.500000000,"count":5,"samples":[`
    + `{"value":10,"min_rank":1,"max_rank":1,"band":1},`
    + `{"value":20,"min_rank":2,"max_rank":2,"band":1},`
    + `{"value":40,"min_rank":4,"max_rank":4,"band":0}],"pending":[25]}`
  summary = summary_of(0.5, [10, 20, 30, 40, 25])
  expect json.encode(summary.snapshot()) == text
  restored = Summary<Int>.restore(json.decode<Snapshot<Int>>(text))
  expect_same_answers(restored, summary, counting(0, 50))
}

test "a snapshot can be restored with the caller's own order" {
  text = json.encode(keys_of(["pear", "Fig", "apple"]).snapshot())
  var keys = Summary<Text>.restore_ordered_by(json.decode<Snapshot<Text>>(text), is_in_key_order)
  keys.combine(keys_of(["Quince"]))
  expect keys.quantile(0.5) == "Fig" and keys.min() == "apple" and keys.max() == "Quince"
}

test "a snapshot is refused if its samples don't follow the order that it's given" {
  keys = keys_of(List<Text>.filled(50, "apple") + List<Text>.filled(50, "Fig"))
  expect Summary<Text>.restore(keys.snapshot()) fails RestoreError.out_of_order
}

test "a damaged snapshot is refused, with the reason" {
  saved = summary_of(0.01, counting(1, 1000).map(value => F64(value))).snapshot()
  expect Summary<F64>.restore(saved).count == 1000 and saved.samples[0].value == 1.0
  expect Summary<F64>.restore(Snapshot { ..saved, count: 2000 }) fails :ranks_do_not_fit
  expect Summary<F64>.restore(Snapshot { ..saved, error: 0.0001 }) fails :ranks_do_not_fit
  expect Summary<F64>.restore(Snapshot { ..saved, version: 2 }) fails :unknown_version(2)
  expect Summary<F64>.restore(Snapshot { ..saved, version: 0, count: 0 }) fails :unknown_version(0)

  var edited = copy saved
  edited.samples[0].value = 5000.0
  expect Summary<F64>.restore(edited) fails :out_of_order
  edited.samples[0].value = F64.nan()
  expect Summary<F64>.restore(edited) fails :incomparable
  expect Summary<F64>.restore(Snapshot {
    ..saved,
    count: 1001,
    pending: [F64.nan()],
  }) fails :incomparable
}

test "of several reasons to refuse a snapshot, a NaN comes first, then the order, then the ranks" {
  samples = [
    Sample<F64> { value: 2.0, min_rank: 1, max_rank: 1, band: 0 },
    Sample<F64> { value: 1.0, min_rank: 2, max_rank: 2, band: 0 },
  ]
  var snapshot = Snapshot<F64> { version: 1, error: 0.1, count: 9, samples, pending: [F64.nan()] }
  expect Summary<F64>.restore(snapshot) fails :incomparable

  snapshot.pending.clear()
  expect Summary<F64>.restore(snapshot) fails :out_of_order

  snapshot.samples[0].value = 1.0
  snapshot.samples[1].value = 2.0
  expect Summary<F64>.restore(snapshot) fails :ranks_do_not_fit

  snapshot.count = 2
  expect Summary<F64>.restore(snapshot).count == 2
}

// With this error, a batch is 5 values, and no gap among 10 may be wider than 5.
fn snapshot_with(count: Size, bounds: [(Int, Int)], waiting: Size = 0) -> Snapshot<Int> {
  samples = bounds.map(((min_rank, max_rank)) => Sample<Int> { value: 7, min_rank, max_rank })
  Snapshot { version: 1, error: 0.2, count, samples, pending: List.filled(waiting, 7) }
}

test "ranks have to fit each other, the count and the error" {
  good = [(1, 1), (5, 6), (10, 10)]
  expect Summary<Int>.restore(snapshot_with(10, good)).count == 10
  expect Summary<Int>.restore(snapshot_with(14, good, waiting: 4)).count == 14

  bad = each(
    snapshot_with(10, []),
    snapshot_with(0, [(1, 1)]),
    snapshot_with(0, [], waiting: 1),
    snapshot_with(10, good, waiting: 1),
    snapshot_with(15, good, waiting: 5),
    snapshot_with(10, [(0, 1), (5, 5), (10, 10)]),
    snapshot_with(10, [(1, 2), (5, 6), (10, 10)]),
    snapshot_with(10, [(1, 1), (5, 6), (9, 10)]),
    snapshot_with(10, [(1, 1), (6, 6), (10, 11)]),
    snapshot_with(10, [(1, 1), (6, 5), (10, 10)]),
    snapshot_with(10, [(1, 1), (5, 7), (10, 10)]),
    snapshot_with(10, [(1, 1), (4, 6), (10, 10)]),
    snapshot_with(10, [(1, 1), (5, 5), (5, 6), (10, 10)]),
    snapshot_with(10, [(1, 1), (5, 6), (6, 6), (10, 10)]),
  )

  expect Summary<Int>.restore(bad) fails :ranks_do_not_fit
}

test "a band that's out of range is refused" {
  var snapshot = snapshot_with(1, [(1, 1)])
  snapshot.samples[0].band = each(Int.min_value(), -1, 60, Int.max_value())
  expect Summary<Int>.restore(snapshot) fails :ranks_do_not_fit
}

type Edit =
  | error(Percent)
  | count(Size)
  | value(u8, i8)
  | bounds(u8, Nudge, Nudge)
  | band(u8, i8)
  | drop(u8)
  | wait(i8)
  // Multiplies the ranks by a power of two, which can reach the count's limit.
  | stretch(u8)

fn apply(edit snapshot: Snapshot<i8>, change: Edit) {
  edit samples = snapshot.samples
  if samples.is_empty() { return }
  match change {
    :error(percent) => snapshot.error = error_of(percent)
    :count(count) => snapshot.count = count
    :value(at, value) => samples[Int(at) % samples.size].value = value
    :bounds(at, low, high) => {
      edit sample = samples[Int(at) % samples.size]
      sample.min_rank = Size.of(sample.min_rank + low) else return
      sample.max_rank = Size.of(sample.max_rank + high) else return
    }
    :band(at, band) => samples[Int(at) % samples.size].band = band
    :drop(at) => _ = samples.remove(Int(at) % samples.size)
    :wait(value) => {
      snapshot.pending.push(value)
      snapshot.count = Size.of(snapshot.count + 1) else return
    }
    :stretch(bits) => {
      for edit sample in samples {
        sample.min_rank = stretched(sample.min_rank, bits)
        sample.max_rank = stretched(sample.max_rank, bits)
      }

      last = samples[samples.size - 1]
      snapshot.count = Size.of(last.max_rank + snapshot.pending.size) else return
    }
  }
}

fn stretched(rank: Size, bits: u8) -> Size {
  factor = 1 << (Int(bits) % 56)
  Size.of(((rank - 1).checked_mul(factor) else return rank) + 1) else rank
}

fn expect_only_values_from(summary: Summary<i8>, values: [i8]) {
  cuts = summary.partition(20) else []
  expect cuts.is_sorted() and cuts.all(cut => values.has(cut))
  for value in values { expect 0 <= summary.rank(value) <= summary.count }
}

test "an edited snapshot is refused, or else gives only its own values and later ones" (
  percent: Percent,
  stream: List<i8>,
  edits: List<Edit>,
  later: List<i8>,
) {
  var snapshot = summary_of(error_of(percent), stream).snapshot()
  for change in edits {
    // Edits that pass are kept, so that they build up.
    var edited = copy snapshot
    apply(edit edited, change)
    var summary = Summary<i8>.restore(edited) catch _ { continue }
    snapshot = edited

    held = snapshot.samples.map(sample => sample.value) + snapshot.pending
    expect_only_values_from(summary, held)
    for value in later {
      summary.add(value) catch CountTooLarge(_) {}
    }

    summary.combine(summary) catch :count_too_large {}
    expect_only_values_from(summary, held + later)
    expect through_json(summary).count == summary.count
  }
}
