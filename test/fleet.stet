// Sends many optimized summaries through JSON, and combines them. It checks the answers and the
// size, and prints how long that took. An argument sets the largest summary, as a power of two.
import json
import quantiles { Summary, decode_snapshot }
import tasks
import ./exact { exact_summary }

fn sent(summary: Summary<Int>) -> Summary<Int> {
  Summary<Int>.restore(decode_snapshot(json.encode(summary.snapshot())))
}

// The servers take turns to get the numbers from 1 to two million.
fn many_servers_pass() -> Bool {
  var fleet = Summary<Int>.new(0.001)
  for first in 1..=200 {
    var server = Summary<Int>.new(0.0005)
    for i in 0..10_000 { server.add(first + 200 * i) }
    fleet.combine(sent(server))
  }

  Console.print("200 servers: p99 is {fleet.quantile(0.99) else 0}, held {fleet.retained()}")
  fleet.count == 2_000_000
    and fleet.tolerance() == 2_000
    and fleet.min() == 1
    and fleet.max() == 2_000_000
    and fleet.quantile(0.99) is some(1_978_000..=1_982_000)
    and 498_000 <= fleet.rank(500_001) <= 502_000
    and fleet.retained() < 5_000
}

fn large_snapshots_pass(size: Int) -> Bool {
  var exact = exact_summary(size), rough = Summary<Int>.new(0.01)
  start = Clock.monotonic()
  exact.combine(sent(exact))
  rough.combine(sent(exact))
  elapsed = Clock.monotonic() - start

  Console.print("{exact.retained()} samples: reduced to {rough.retained()}, took {elapsed}")
  exact.quantile(0.5) == size / 2 - 1
    and (rough.rank(size / 2) - size).abs() <= 2 * size / 100
    and rough.retained() < 200
}

// The runtime counts spare room in lists. The other's samples take half a megabyte, so the limit
// is passed if each receiver keeps the room that it needed for them.
fn receivers_keep_no_spare_room() -> Bool {
  tasks.isolated(limits: tasks.Limits { memory: 4 << 20 }, () => {
    exact = exact_summary(1 << 14)
    var receivers = List.filled(100, Summary<Int>.new(0.01))
    for edit receiver in receivers { receiver.combine(exact) }
    receivers.all(receiver => receiver.count == exact.count)
  }) catch stop {
    Console.print("100 receivers: {stop}")
    false
  }
}

fn main() -> u8 {
  doublings = if Env.args() is [arg] { arg.to_int() else panic("expected a number") } else { 19 }
  results = [
    many_servers_pass(),
    large_snapshots_pass(1 << doublings),
    receivers_keep_no_spare_room(),
  ]
  if results.all(passed => passed) { 0 } else { 1 }
}
