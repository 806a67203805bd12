// Checks that a summary survives being saved, and that a damaged snapshot is refused.
import json { Json }
import quantiles { Fraction, RankError, RestoreError, Sample, Snapshot, Summary }
import ./streams { Arrival, counting, stream_of, summary_of }

fn through_json<T: Owned + Copy + Ordered + Json>(summary: Summary<T>) -> Summary<T> {
  Summary<T>.restore(json.decode<Snapshot<T>>(json.encode(summary.snapshot())))
}

fn expect_same_answers<T: Owned + Copy + Equal>(a: Summary<T>, b: Summary<T>, probes: [T]) {
  expect a.error == b.error and a.count == b.count and a.retained() == b.retained()
  fractions = List.filled_by(101, i => Fraction.units(i * 10_000_000))
  expect a.quantiles(fractions) == b.quantiles(fractions)
  for value in probes { expect a.rank(value) == b.rank(value) }
}

test "a restored summary answers as the original does, before and after more values" {
  var a = summary_of(0.01, counting(1, 1_050))
  var b = through_json(a)
  expect_same_answers(a, b, counting(0, 5_002))

  for value in reverse 1_051..=5_000 {
    a.add(value)
    b.add(value)
  }

  expect_same_answers(a, b, counting(0, 5_002))
}

test "an empty summary is restored with its error" {
  error: RankError = each(0.000000001, 0.01, 0.999999999)
  restored = through_json(Summary<Int>.new(error))
  expect restored.count == 0 and restored.error == error and restored.min() is none
}

// Snapshots outlive the program that wrote them, so this text has to go on being read.
test "version 1 is written and read like this" {
  text = `{"version":1,"error":0.500000000,"count":5,"samples":[`
    + `{"value":10,"min_rank":1,"max_rank":1,"band":1},`
    + `{"value":20,"min_rank":2,"max_rank":2,"band":1},`
    + `{"value":40,"min_rank":4,"max_rank":4,"band":0}],"pending":[25]}`
  summary = summary_of(0.5, [10, 20, 30, 40, 25])
  expect json.encode(summary.snapshot()) == text
  restored = Summary<Int>.restore(json.decode<Snapshot<Int>>(text))
  expect_same_answers(restored, summary, counting(0, 50))
}

fn is_in_key_order(a: Text, b: Text) -> Bool { a.lower_ascii() <= b.lower_ascii() }

fn keys_of(words: [Text]) -> Summary<Text> {
  var keys = Summary<Text>.ordered_by(0.01, is_in_key_order)
  for word in words { keys.add(word) }
  keys
}

test "a snapshot can be restored with the caller's own order" {
  text = json.encode(keys_of(["pear", "Fig", "apple"]).snapshot())
  var keys = Summary<Text>.restore_ordered_by(json.decode<Snapshot<Text>>(text), is_in_key_order)
  keys.combine(keys_of(["Quince"]))
  expect keys.quantile(0.5) == "Fig" and keys.min() == "apple" and keys.max() == "Quince"
}

test "a snapshot is refused if its samples don't follow the order that it's given" {
  keys = keys_of(List<Text>.filled(50, "apple") + List<Text>.filled(50, "Fig"))
  expect Summary<Text>.restore(keys.snapshot()) fails RestoreError.out_of_order
}

test "a damaged snapshot is refused, with the reason" {
  saved = summary_of(0.01, counting(1, 1000).map(value => F64(value))).snapshot()
  expect Summary<F64>.restore(saved).count == 1000 and saved.samples[0].value == 1.0
  expect Summary<F64>.restore(Snapshot { ..saved, count: 2000 }) fails :ranks_do_not_fit
  expect Summary<F64>.restore(Snapshot { ..saved, error: 0.0001 }) fails :ranks_do_not_fit
  expect Summary<F64>.restore(Snapshot { ..saved, version: 2 }) fails :unknown_version(2)
  expect Summary<F64>.restore(Snapshot { ..saved, version: 0, count: 0 }) fails :unknown_version(0)

  var edited = copy saved
  edited.samples[0].value = 5000.0
  expect Summary<F64>.restore(edited) fails :out_of_order
  edited.samples[0].value = F64.nan()
  expect Summary<F64>.restore(edited) fails :incomparable
  expect Summary<F64>.restore(Snapshot {
    ..saved,
    count: 1001,
    pending: [F64.nan()],
  }) fails :incomparable
}

// With this error, a batch is 5 values, and no gap among 10 may be wider than 5.
fn snapshot_with(count: Size, bounds: [(Int, Int)], waiting: Size = 0) -> Snapshot<Int> {
  samples = bounds.map(((min_rank, max_rank)) => Sample<Int> { value: 7, min_rank, max_rank })
  Snapshot { version: 1, error: 0.2, count, samples, pending: List.filled(waiting, 7) }
}

test "ranks have to fit each other, the count and the error" {
  good = [(1, 1), (5, 6), (10, 10)]
  expect Summary<Int>.restore(snapshot_with(10, good)).count == 10
  expect Summary<Int>.restore(snapshot_with(14, good, waiting: 4)).count == 14

  bad = each(
    snapshot_with(10, []),
    snapshot_with(0, [(1, 1)]),
    snapshot_with(0, [], waiting: 1),
    snapshot_with(10, good, waiting: 1),
    snapshot_with(15, good, waiting: 5),
    snapshot_with(10, [(0, 1), (5, 5), (10, 10)]),
    snapshot_with(10, [(1, 2), (5, 6), (10, 10)]),
    snapshot_with(10, [(1, 1), (5, 6), (9, 10)]),
    snapshot_with(10, [(1, 1), (6, 6), (10, 11)]),
    snapshot_with(10, [(1, 1), (6, 5), (10, 10)]),
    snapshot_with(10, [(1, 1), (5, 7), (10, 10)]),
    snapshot_with(10, [(1, 1), (4, 6), (10, 10)]),
    snapshot_with(10, [(1, 1), (5, 5), (5, 6), (10, 10)]),
    snapshot_with(10, [(1, 1), (5, 6), (6, 6), (10, 10)]),
  )

  expect Summary<Int>.restore(bad) fails :ranks_do_not_fit
}

test "a band that's out of range is refused" {
  var snapshot = snapshot_with(1, [(1, 1)])
  snapshot.samples[0].band = each(Int.min_value(), -1, 60, Int.max_value())
  expect Summary<Int>.restore(snapshot) fails :ranks_do_not_fit
}
