// Checks the minimum and the maximum, wherever the summary holds them.
import json
import quantiles { Summary, decode_snapshot }
import ./helpers { is_at_least }

test "the ends follow the caller's order, through JSON and a change of error" {
  var summary = Summary<Int>.ordered_by(0.01, is_at_least)
  expect summary.min() is none and summary.max() is none

  for value in 1..=1_000 { summary.add(value) }
  for value in [5_000, -5] { summary.add(value) }
  expect summary.min() == 5_000 and summary.max() == -5

  text = json.encode(summary.snapshot())
  var restored = Summary<Int>.restore_ordered_by(decode_snapshot(text), is_at_least)
  expect restored.min() == 5_000 and restored.max() == -5

  restored.change_error(0.1)
  expect restored.min() == 5_000 and restored.max() == -5
}

fn has_no_later_quarter(a: u8, b: u8) -> Bool { a / 64 <= b / 64 }

test "among values that tie, the ends are the ones that quantiles 0 and 1 give" (stream: List<u8>) {
  var summary = Summary<u8>.ordered_by(0.2, has_no_later_quarter)
  for value in stream {
    summary.add(value)
    expect summary.min() == summary.quantile(0) and summary.max() == summary.quantile(1)
  }
}
