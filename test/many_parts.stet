// Checks the limit on a number of parts. A number from outside is only checked by `PartCount.of`,
// so any that passes has to be safe.
import quantiles { PartCount, Summary }
import tasks

fn accepted_parts_fit_in_memory() -> Bool {
  var summary = Summary<Int>.new(0.01)
  for value in 1..=1_000 { summary.add(value) }

  // These are the powers of ten and of two that an Int can hold.
  numbers = List.filled_by(19, i => Int(10).pow(i)) + List.filled_by(63, i => 1 << i)
  numbers.filter_map(number => PartCount.of(number)).all(parts => {
    limits = tasks.Limits { memory: 16 << 20 }
    tasks.isolated(limits: limits, () => summary.partition(parts)?.size == parts - 1) catch stop {
      Console.print("{parts} parts: {stop}")
      false
    }
  })
}

fn main() -> u8 {
  if accepted_parts_fit_in_memory() { 0 } else { 1 }
}
