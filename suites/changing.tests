// Checks that a summary keeps to a new error, or else refuses it.
import json
import quantiles { CombineError, ErrorTooSmall, RankError, Snapshot, Summary }
import ./helpers {
  Arrival, Nudge, Percent, counting, error_of, expect_accurate, expect_same_answers,
  is_in_key_order, keys_of, stream_of, summary_of, through_json, try_changing,
}

test "a larger error keeps the count and the ends, in far fewer values" {
  var summary = summary_of(0.001, counting(1, 100_000))
  summary.change_error(0.01)
  expect summary.error == 0.01 and summary.count == 100_000 and summary.tolerance() == 1000
  expect summary.min() == 1 and summary.max() == 100_000
  expect summary.quantile(0.9) is some(89_000..=91_000)
  expect 49_000 <= summary.rank(50_001) <= 51_000
  expect summary.retained() < 500
}

test "twice the error shrinks a summary that took in 2,000 others" {
  var summary = Summary<Int>.new(0.01)
  for k in 1..=2000 { summary.combine(summary_of(0.01, counting(k, 100, 2000))) }
  summary.change_error(0.02)
  expect summary.count == 200_000 and summary.tolerance() == 4000
  expect summary.quantile(0.5) is some(96_000..=104_000)
  expect summary.retained() < 3950
}

test "a smaller error holds for the values that come later" {
  var summary = summary_of(0.01, counting(1, 50))
  summary.change_error(0.001)
  expect summary.quantile(0.5) == 25

  for value in 51..=100_000 { summary.add(value) }
  expect summary.tolerance() == 100 and summary.quantile(0.99) is some(98_900..=99_100)
}

test "the new error counts on either side of combining" {
  var a = summary_of(0.001, counting(1, 1000)), empty = Summary<Int>.new(0.001)
  b = summary_of(0.01, counting(1001, 1000))
  expect a.combine(b) fails CombineError.larger_error

  a.change_error(0.01)
  a.combine(b)
  expect a.count == 2000 and a.tolerance() == 20 and a.quantile(0.75) is some(1480..=1520)
  expect empty.combine(a) fails CombineError.larger_error
}

test "the error that it already has changes no answer, now or later" {
  var a = summary_of(0.01, counting(1, 1050)), b = summary_of(0.01, counting(1, 1050))
  a.change_error(0.01)
  expect_same_answers(a, b, counting(0, 5002))

  for value in reverse 1051..=5000 {
    a.add(value)
    b.add(value)
  }

  expect_same_answers(a, b, counting(0, 5002))
}

test "the caller's own order is kept, and a snapshot has the new error" {
  var keys = keys_of(["pear", "Fig", "apple"])
  keys.change_error(0.1)
  keys.add("Quince")
  expect keys.quantile(0.5) == "Fig" and keys.max() == "Quince"

  snapshot = json.decode<Snapshot<Text>>(json.encode(keys.snapshot()))
  expect snapshot.error == 0.1 and snapshot.count == 4
  restored = Summary<Text>.restore_ordered_by(snapshot, is_in_key_order)
  expect_same_answers(restored, keys, ["a", "fig", "Pear", "z"])
}

test "an empty summary takes any error" {
  error: RankError = each(0.000001, 0.000000001, 0.999999999)
  var summary = Summary<Int>.new(0.5)
  summary.change_error(error)
  expect summary.error == error and summary.count == 0 and summary.quantile(0.5) is none
}

test "an error that needs values that were dropped is refused, and nothing changes" {
  var summary = summary_of(0.01, counting(1, 100_050))
  before = summary.snapshot()
  expect summary.change_error(each(0.005, 0.001, 0.000000001)) fails ErrorTooSmall {}
  expect summary.snapshot() == before
}

test "a smaller error is accepted down to the last one that the samples meet" {
  // Only 1, 4 and 7 are left of the first seven, which takes a tolerance of 1. The samples alone
  // would need an error of 1/7 for that, but the values that are waiting count too.
  var summary = summary_of(0.15, counting(1, 10))
  expect summary.retained() == 6
  expect summary.change_error(0.099999999) fails ErrorTooSmall {}

  summary.change_error(0.1)
  expect_accurate(through_json(summary), counting(1, 10), [0, 11])
}

test "going back to a smaller error is refused once the larger has dropped values" {
  var summary = summary_of(0.001, counting(1, 500))
  summary.change_error(0.0019)
  summary.change_error(0.001)
  expect summary.retained() == 500

  summary.change_error(0.1)
  expect summary.change_error(0.001) fails ErrorTooSmall {}
}

test "a smaller error that's accepted at once may be refused after a step toward it" {
  var at_once = summary_of(0.19, counting(1, 11)), in_steps = summary_of(0.19, counting(1, 11))
  at_once.change_error(0.1)
  expect at_once.retained() == 5

  in_steps.change_error(0.185)
  expect in_steps.retained() == 3
  expect in_steps.snapshot().samples.map(sample => sample.value) == [1, 6, 11]
  expect in_steps.change_error(0.1) fails ErrorTooSmall {}
}

test "every answer is within the error after a change in a long stream, whatever the order" {
  stream = stream_of(each(Arrival.all), 3_000)
  var summary = summary_of(0.02, stream[..each(49, 1_049)])
  _ = try_changing(edit summary, each(0.002, 0.0195, 0.021, 0.04, 0.9))
  expect_accurate(summary, stream[..summary.count], [-(1 << 50), 1 << 50])

  for value in stream[summary.count..] { summary.add(value) }
  expect_accurate(summary, stream, [-(1 << 50), 1 << 50])
}

test "every answer is within the error after any change, for every stream of six from 0 to 2" {
  from: RankError = each(0.1, 0.2, 0.34, 0.5)
  to: RankError = each(0.1, 0.2, 0.34, 0.5)
  for code in 0..Int(3).pow(6) {
    stream = List.filled_by(6, i => code / Int(3).pow(i) % 3)
    var summary = summary_of(from, stream)
    _ = try_changing(edit summary, to)
    expect_accurate(summary, stream, [3])
  }
}

type Step = add(List<i8>) | take_in(List<i8>) | be_taken_in | change(Percent) | nudge(Nudge)

fn apply(edit summary: Summary<i8>, step: Step) {
  match step {
    :add(values) => for value in values { summary.add(value) }
    :take_in(values) => summary.combine(summary_of(summary.error, values))
    :be_taken_in => {
      var receiver = Summary<i8>.new(summary.error)
      receiver.combine(summary)
      summary = receiver
    }
    :change(percent) => _ = try_changing(edit summary, error_of(percent))
    // A slightly smaller error is the likeliest to be only just accepted, or only just refused.
    :nudge(percent) => {
      units = summary.error.units + percent * 10_000_000
      if 0 < units < 1_000_000_000 { _ = try_changing(edit summary, RankError.units(units)) }
    }
  }
}

test "every answer is within the error after any steps, and a restored summary keeps up" (
  percent: Percent,
  steps: List<Step>,
) {
  var summary = Summary<i8>.new(error_of(percent)), stream = List<i8>()
  for step in steps {
    var restored = through_json(summary)
    apply(edit summary, step)
    apply(edit restored, step)
    if step is :add(values) | :take_in(values) { stream.extend(values) }

    expect_accurate(summary, stream, [-128, 0, 127])
    expect restored.snapshot() == summary.snapshot()
  }
}
