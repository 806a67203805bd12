// Runs long streams through an optimized summary, checks its answers and its size, and prints how
// long each took. An argument sets the length, as a power of two.
import quantiles { RankError, Summary }
import tasks

// Each stream is the numbers from 0 to size - 1 in some order, so a value is its own rank.
type Arrival = ascending | descending | inward | scattered

fn value_at(arrival: Arrival, i: Int, size: Int) -> Int {
  match arrival {
    :ascending => i
    :descending => size - 1 - i
    :inward => if i % 2 == 0 { i / 2 } else { size - 1 - i / 2 }
    :scattered => {
      // Each of these steps can be undone, so no two positions get the same value.
      mixed = (i *% 0x2545_f491_4f6c_dd1d) & (size - 1)
      ((mixed ^ (mixed >> 11)) *% 0x1b03_7387_12fa_d5c9) & (size - 1)
    }
  }
}

// The most values that a summary may hold at any point in a stream of 2^doublings.
fn peak_limit(batch_size: Int, doublings: Int) -> Int { batch_size * (doublings + 3) }

fn passes(arrival: Arrival, batch_size: Int, doublings: Int) -> Bool {
  size = 1 << doublings
  start = Clock.monotonic()
  var summary = Summary<Int>.new(RankError.units(1_000_000_000 / batch_size)), peak = 0
  for i in 0..size {
    summary.add(value_at(arrival, i, size))
    peak = max(peak, summary.retained())
  }

  elapsed = Clock.monotonic() - start
  var worst = 0
  for i, cut in summary.partition(1024) else panic("the stream isn't empty") {
    worst = max(worst, (cut + 1 - (i + 1) * size / 1024).abs())
    worst = max(worst, (summary.rank(cut + 1) - (cut + 1)).abs())
  }

  Console.print("{arrival}, error {summary.error}: off by {worst}, held {peak}, took {elapsed}")
  worst <= size / batch_size
    and peak <= peak_limit(batch_size, doublings)
    and summary.min() == 0
    and summary.max() == size - 1
}

// The runtime counts all of the heap, including spare room in lists and whatever `retained` might
// leave out. A sample takes 32 bytes, and a merge has two lists of them.
fn passes_in_little_memory(arrival: Arrival, batch_size: Int, doublings: Int) -> Bool {
  limits = tasks.Limits { memory: 64 * peak_limit(batch_size, doublings) }
  tasks.isolated(limits: limits, () => passes(arrival, batch_size, doublings)) catch stop {
    Console.print("{arrival}, batches of {batch_size}: {stop}")
    false
  }
}

fn main() -> u8 {
  doublings = if Env.args() is [arg] { arg.to_int() else panic("expected a number") } else { 23 }
  var failures = 0
  for arrival in Arrival.all {
    for batch_size in [100, 10_000] {
      if not passes_in_little_memory(arrival, batch_size, doublings) { failures += 1 }
    }
  }

  if failures == 0 { 0 } else { 1 }
}
