// Two programs that use the package: a monitor that tracks latency, and a database that chooses
// where to split a table.
import quantiles { Fraction, Summary }
import random

const percentiles: List<(Text, Fraction)> = [("p50", 0.5), ("p90", 0.9), ("p99", 0.99), ("max", 1)]

fn report_latency(edit rng: random.Rng) {
  var latency_ms = Summary<Int>.new(0.001)
  for _ in 0..200_000 {
    // Most requests take 1 to 20 ms, but one in fifty waits for a slow disk too.
    disk_ms = if rng.chance(0.02) { rng.between(100, 900) } else { 0 }
    latency_ms.add(rng.between(1, 20) + disk_ms)
  }

  Console.print("{latency_ms.count} requests, summarized by {latency_ms.retained()} of them")
  for (label, fraction) in percentiles {
    if latency_ms.quantile(fraction) is some(value) { Console.print("  {label}: {value}ms") }
  }

  Console.print("  under 100ms: {latency_ms.rank(100)}, give or take {latency_ms.tolerance()}")
}

// The table's keys are in alphabetical order, whatever their case.
fn is_in_key_order(a: Text, b: Text) -> Bool { a.lower_ascii() <= b.lower_ascii() }

fn report_split(edit rng: random.Rng) {
  var keys = Summary<Text>.ordered_by(0.01, is_in_key_order)
  tenants = ["acme", "Birch", "Birch", "Birch", "cobalt", "Delta"]
  for _ in 0..20_000 {
    keys.add("{tenants[rng.below(tenants.size)]}/{rng.below(100_000).zero_pad(5)}")
  }

  Console.print("{keys.count} keys, split four ways")
  for cut in keys.partition(4) else [] { Console.print("  after {cut}") }
}

fn main() {
  var rng = random.new(1)
  report_latency(edit rng)
  report_split(edit rng)
}
