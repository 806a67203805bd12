// Changes the errors of large optimized summaries. It checks the answers and the size, and prints
// how long that took. An argument sets the largest summary, as a power of two.
import quantiles { Summary }
import tasks
import ./exact { exact_summary }

fn large_changes_pass(size: Int) -> Bool {
  var summary = exact_summary(size)
  start = Clock.monotonic()
  summary.change_error(0.000000002)
  summary.change_error(0.000000001)
  was_exact = summary.retained() == size
  summary.change_error(0.01)
  elapsed = Clock.monotonic() - start

  Console.print("{size} values: changed down to {summary.retained()}, took {elapsed}")
  was_exact and (summary.rank(size / 2) - size / 2).abs() <= size / 100 and summary.retained() < 200
}

// The runtime counts spare room in lists, so the limit is passed if each summary keeps the room
// that its batch or its samples used to need.
fn changed_summaries_keep_no_spare_room() -> Bool {
  tasks.isolated(limits: tasks.Limits { memory: 4 << 20 }, () => {
    var summaries = List<Summary<Int>>()
    for _ in 0..100 {
      summaries.push(exact_summary(1 << 14))
      summaries[summaries.size - 1].change_error(0.01)
    }

    summaries.all(summary => summary.count == 1 << 14)
  }) catch stop {
    Console.print("100 changed summaries: {stop}")
    false
  }
}

fn main() -> u8 {
  doublings = if Env.args() is [arg] { arg.to_int() else panic("expected a number") } else { 19 }
  results = [large_changes_pass(1 << doublings), changed_summaries_keep_no_spare_room()]
  if results.all(passed => passed) { 0 } else { 1 }
}
