// Checks that a summary keeps to a new error, or else refuses it.
import json
import quantiles { CombineError, ErrorTooSmall, RankError, Snapshot, Summary }
import ./accuracy { expect_accurate }
import ./saving { expect_same_answers, is_in_key_order, keys_of, through_json }
import ./streams { counting, summary_of }

test "a larger error keeps the count and the ends, in far fewer values" {
  var summary = summary_of(0.001, counting(1, 100_000))
  summary.change_error(0.01)
  expect summary.error == 0.01 and summary.count == 100_000 and summary.tolerance() == 1000
  expect summary.min() == 1 and summary.max() == 100_000
  expect summary.quantile(0.9) is some(89_000..=91_000)
  expect 49_000 <= summary.rank(50_001) <= 51_000
  expect summary.retained() < 500
}

test "twice the error shrinks a summary that took in 2,000 others" {
  var summary = Summary<Int>.new(0.01)
  for k in 1..=2000 { summary.combine(summary_of(0.01, counting(k, 100, 2000))) }
  summary.change_error(0.02)
  expect summary.count == 200_000 and summary.tolerance() == 4000
  expect summary.quantile(0.5) is some(96_000..=104_000)
  expect summary.retained() < 3950
}

test "a smaller error holds for the values that come later" {
  var summary = summary_of(0.01, counting(1, 50))
  summary.change_error(0.001)
  expect summary.quantile(0.5) == 25

  for value in 51..=100_000 { summary.add(value) }
  expect summary.tolerance() == 100 and summary.quantile(0.99) is some(98_900..=99_100)
}

test "the new error counts on either side of combining" {
  var a = summary_of(0.001, counting(1, 1000)), empty = Summary<Int>.new(0.001)
  b = summary_of(0.01, counting(1001, 1000))
  expect a.combine(b) fails CombineError.larger_error

  a.change_error(0.01)
  a.combine(b)
  expect a.count == 2000 and a.tolerance() == 20 and a.quantile(0.75) is some(1480..=1520)
  expect empty.combine(a) fails CombineError.larger_error
}

test "the error that it already has changes no answer, now or later" {
  var a = summary_of(0.01, counting(1, 1050)), b = summary_of(0.01, counting(1, 1050))
  a.change_error(0.01)
  expect_same_answers(a, b, counting(0, 5002))

  for value in reverse 1051..=5000 {
    a.add(value)
    b.add(value)
  }

  expect_same_answers(a, b, counting(0, 5002))
}

test "the caller's own order is kept, and a snapshot has the new error" {
  var keys = keys_of(["pear", "Fig", "apple"])
  keys.change_error(0.1)
  keys.add("Quince")
  expect keys.quantile(0.5) == "Fig" and keys.max() == "Quince"

  snapshot = json.decode<Snapshot<Text>>(json.encode(keys.snapshot()))
  expect snapshot.error == 0.1 and snapshot.count == 4
  restored = Summary<Text>.restore_ordered_by(snapshot, is_in_key_order)
  expect_same_answers(restored, keys, ["a", "fig", "Pear", "z"])
}

test "an empty summary takes any error" {
  error: RankError = each(0.000001, 0.000000001, 0.999999999)
  var summary = Summary<Int>.new(0.5)
  summary.change_error(error)
  expect summary.error == error and summary.count == 0 and summary.quantile(0.5) is none
}

test "an error that needs values that were dropped is refused, and nothing changes" {
  var summary = summary_of(0.01, counting(1, 100_050))
  before = summary.snapshot()
  expect summary.change_error(each(0.005, 0.001, 0.000000001)) fails ErrorTooSmall {}
  expect summary.snapshot() == before
}

test "a smaller error is accepted down to the last one that the samples meet" {
  // Only 1, 4 and 7 are left of the first seven, which takes a tolerance of 1. The samples alone
  // would need an error of 1/7 for that, but the values that are waiting count too.
  var summary = summary_of(0.15, counting(1, 10))
  expect summary.retained() == 6
  expect summary.change_error(0.099999999) fails ErrorTooSmall {}

  summary.change_error(0.1)
  expect_accurate(through_json(summary), counting(1, 10), [0, 11])
}

test "going back to a smaller error is refused once the larger has dropped values" {
  var summary = summary_of(0.001, counting(1, 500))
  summary.change_error(0.0019)
  summary.change_error(0.001)
  expect summary.retained() == 500

  summary.change_error(0.1)
  expect summary.change_error(0.001) fails ErrorTooSmall {}
}
