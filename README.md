# quantiles
This package finds percentiles in a stream that's too long to store. A server monitor can track latency with it, and a database can choose the keys at which to split a table.

It's a Greenwald-Khanna summary, which keeps a small sample of the values that you add. From that it says which value lies at a quantile, how many values are below another, and where to cut the data into equal parts. You choose the error, and it holds for every answer, whatever order the values arrive in. The last two sections say [what's proved](#whats-proved) and [what's only tested](#whats-only-tested).

## Summarizing a stream
In your Stet project, run `stet add DIR me/quantiles`, where DIR is this folder. Then put this in src/main.stet:

```stet
import me/quantiles { Summary }

fn main() {
  var latency = Summary<Int>.new(0.001)  // Ranks may be off by 0.1% of the count.
  for ms in 1..=1_000_000 { latency.add(ms) }

  p99 = latency.quantile(0.99) else return  // This is none if nothing was added.
  Console.print("p99 is {p99}")
  Console.print("{latency.rank(250_001)} were faster than 250001")
  Console.print("cut at {latency.partition(4) else []}")
  Console.print("it holds {latency.retained()} of {latency.count} values")
}
```

`stet run` prints:

```text
p99 is 990000
250999 were faster than 250001
cut at [250000, 500000, 750000]
it holds 511 of 1000000 values
```

A rank is a position in the sorted stream, so with this error an answer may be off by 1,000 positions. Here the second answer is off by 999, and p99 and the cuts happen to be exact.

**The error is in ranks, and not in values.** With an error of 0.01, "p99" may be anything from p98 to the maximum, so choose an error that's well below the tail that you care about.

That's all that most programs need, and demo/main.stet is a longer one. You can also [use your own order](#other-types-and-orders), [combine summaries](#combining), [change the error](#changing-the-error) and [save a summary as JSON](#saving).

## Calls
| Call | What it does |
|-|-|
| `add(value)` | Adds a value. It fails with `Incomparable` for a NaN, or else with `CountTooLarge` if the count is already 2^56, and then changes nothing. |
| `quantile(q)` | Returns the value at about rank ⌈q × count⌉, counting from 1. Quantile 0 is the minimum. |
| `quantiles([q, …])` | Returns several quantiles, for little more than the cost of one. |
| `rank(value)` | Returns about how many values are strictly below this one. It fails for a NaN. |
| `partition(parts)` | Returns `parts - 1` cuts, in order. Each part ends with its cut. It panics unless `parts` is from 1 to 1,000,000, so check a number from outside with `PartCount.of(n)`, which returns none for any other. |
| `min()`, `max()`, `count` | These are exact. |
| `tolerance()` | Returns how many ranks an answer may be off by, which is ⌊error × count⌋. |
| `retained()` | Returns how many values the summary holds. |
| `combine(other)` | Takes in another summary, and then stands for both streams. If it fails, with a `CombineError`, it changes nothing. |
| `change_error(error)` | Gives the summary a new error. A smaller one may fail with `ErrorTooSmall`, and then changes nothing. |
| `snapshot()` | Returns the summary as plain data, which is a `Snapshot<T>`. |
| `Summary<T>.restore(snapshot)`, `Summary<T>.restore_ordered_by(snapshot, at_most)` | Return the summary that gave a snapshot, with the usual order or your own. They may fail with a `RestoreError`. |
| `decode_snapshot(text)` | Reads a snapshot's JSON, as text or bytes, for either of those. It may fail with `RestoreError.unknown_version` or a `json.Error`. |

The calls that return values return none if the stream is empty. Queries only read the summary.

## Other types and orders
`Summary<T>.new` works for any type that has `<` and owns its data: numbers, Text (but not Str), Duration, tuples, and records that are `Ordered`. For another type or another order, pass a function that acts like `<=`:

```stet
import me/quantiles { Summary }

fn is_at_most(a: Text, b: Text) -> Bool { a.lower_ascii() <= b.lower_ascii() }

fn main() {
  var keys = Summary<Text>.ordered_by(0.01, is_at_most)
  for key in ["pear", "Fig", "apple", "Quince"] { keys.add(key) }
  Console.print(keys.quantile(0.5) else "")  // Fig
}
```

**For floats, don't write that function as `not (b < a)`.** It ties a NaN with everything, so the NaN isn't refused, and it spoils the other answers.

The only check of your function is that each value is `<=` itself. It also has to be transitive and able to compare any two values, or the answers mean little.

## The fine print on adding and asking
**Equal values share a range of ranks,** and an answer is right if any of those is close enough. A cut can't separate them, so heavy duplication makes parts uneven and can repeat a cut. If you don't want empty parts, drop each cut that ties with the one before it or with `max()`. With distinct values, a part's size is within twice the tolerance of an equal share, rounded up or down. So choose an error that's well below 1 / (2 × parts), or even distinct values can repeat a cut.

**The error and the fractions are decimals with nine places,** so literals such as `0.99` are exact. For a float, use `RankError.near(x)` or `Fraction.near(x)`, which return none if it's out of range. A fraction is from 0 to 1, and an error is strictly between them, so an error of 0 is refused. `RankError.near` rounds down, so the error is never more than you asked for, and `Fraction.near` rounds to the nearest. That can move an answer by a rank, and by one more for each two billion values, so use `partition` for exact shares such as thirds.

**`add` has two failures.** A function that passes them on, and lists them, says `fails Incomparable | CountTooLarge`. One that handles them tells them apart like this:

```stet
import me/quantiles { CountTooLarge, Incomparable, Summary }

fn main() {
  var latency = Summary<F64>.new(0.001)
  latency.add(F64.nan()) catch reason {
    match reason {
      Incomparable(_) => Console.print("skipped a bad reading")
      CountTooLarge(_) => Console.print("this summary is full")
    }
  }
}
```

## Combining
Here three servers each send a summary as JSON, and a monitor finds p99 over them all:

```stet
import json
import me/quantiles { Summary, decode_snapshot }

// No server handles more requests than this between two reports.
const most_per_report = 1_000_000_000

fn report_from(server: Int) -> Text {
  var latency = Summary<Int>.new(0.0005)  // Half the monitor's error keeps the monitor small.
  for i in 0..100_000 { latency.add(server + 3 * i) }
  json.encode(latency.snapshot())
}

fn main() {
  var fleet = Summary<Int>.new(0.001)
  for server in 1..=3 {
    report = Summary<Int>.restore(decode_snapshot(report_from(server)))
    if report.count <= most_per_report {
      fleet.combine(report)
    } else {
      Log.line("left out server {server}, which says that it had {report.count} requests")
    }
  }

  p99 = fleet.quantile(0.99) else return
  Console.print("p99 of {fleet.count} is {p99}")  // 297000, give or take 300
}
```

The receiver keeps its error and its order, and can go on adding and combining. However the values were split and grouped, each answer is within its error of sorting them all. The other summary is unchanged. It's refused with:
- `:larger_error` if its error is larger than the receiver's, even if it's empty. To take it in, first raise the receiver's with `change_error`.
- `:different_order` if the values that it holds show that it doesn't follow the receiver's order.
- `:count_too_large` if the count would pass 2^56.

### Before you combine
**A sender can outweigh the others, or use up the count.** A summary weighs as much as its `count`, and a snapshot of a few KB can have any count up to 2^56. Taking in such a one lets its sender choose your quantiles, can leave no room to add or combine, and can't be undone. So before you combine, compare the other's `count` with the most that its sender could have seen, as the example does. If a sender can report many times, limit its total too.

**Using the same order is your duty,** when you combine and when you restore. It can't be fully checked, since two orders may agree on the values that are held and differ on those that were dropped.

**Give each level at least twice the error of the one that it takes in.** Start from the error that you want at the top, and halve it on the way down:

| Level | Takes in | Error |
|-|-|-|
| Day | Hours | 0.001 |
| Hour | Servers | 0.0005 |
| Server | Values | 0.00025 |

If everything that a summary takes in has at most half its error, it keeps to the usual limit on memory, however many there are and whatever is added between. With closer errors the answers are just as accurate, but **it may grow with the number combined.** That's the one exception to the limit. For example, a summary with an error of 0.01 held 60,000 values after taking in 2,000 others of 100 random values and the same error. When they had half the error, it held about 100. Combining never leaves more values held than the two held between them.

**Combining many summaries with the same error takes quadratic time,** since the receiver keeps growing and each `combine` passes over all that it holds. At an error of 0.01, taking in 8,000 summaries of 100 random values took 43 seconds. When they had half the error, it took 0.1 seconds.

## Changing the error
A summary can be given a larger error to save memory, and sometimes a smaller one:

```stet
import me/quantiles { Summary }

fn main() {
  var day = Summary<Int>.new(0.001)
  for ms in 1..=100_000 { day.add(ms) }

  day.change_error(0.01)  // It's old now, and can be rougher.
  Console.print("{day.retained()} values, within {day.tolerance()} ranks")  // Under 100, and 1000

  // The values that it dropped are gone, so it can't go back.
  day.change_error(0.001) catch reason { Console.print("{reason}") }
}
```

The summary keeps its order, count, minimum and maximum, and never holds more values than before. The new error covers the values that it already has, and is its own from then on: in adding, on either side of combining, and in its snapshots. Giving it the error that it already has does nothing.

**A larger error is always accepted.** If it's at least twice the old one, the summary is at once within the limit on memory for the new error, even if it had grown by combining. It then holds at most about 2 / error values.

**A smaller error is refused, with `ErrorTooSmall`, if the summary has dropped values that it would need.** It's always accepted while the summary still holds every value, as one that's only added to does until it has 1 / error of them, or if the tolerance stays the same. After that, expect a refusal for all but a slightly smaller error. To watch a service more closely, start a second summary with the finer error, and have the first take it in afterward.

## Saving
A restored summary answers exactly as the original does, and goes on doing so when both get the same values, summaries and changes of error. A snapshot can be written as JSON whenever its values can. Other types, such as Duration, can still be summarized and combined.

A snapshot has a format `version`, which is 1, the `error`, the `count`, and the values that the summary holds, as `samples` and `pending`. It doesn't have the order, so pass your own again to `restore_ordered_by`.

Restoring is safe for a snapshot from anywhere. It always ends, never panics, and refuses one with:
- `:unknown_version(n)` if its version isn't 1.
- `:incomparable` if a value can't be compared, such as a NaN.
- `:out_of_order` if its samples' values are out of order.
- `:ranks_do_not_fit` if its ranks don't fit each other, the count or the error.

To restore from JSON, write `restore(decode_snapshot(text))` or `restore_ordered_by(decode_snapshot(text), at_most)`. That fails with `:unknown_version(n)` for any well-formed JSON object whose version is an integer other than 1, whatever its other fields are. It fails with a `json.Error` for anything else that isn't shaped like a snapshot, or has a number that's out of its type's range, such as an error of 0 or a negative count. So you can tell a later version from damage:

```stet
import me/quantiles { RestoreError, Summary, decode_snapshot }

fn main() {
  _ = Summary<Int>.restore(decode_snapshot(`{"version":2,"tuples":[]}`)) catch reason {
    match reason {
      RestoreError.unknown_version(version) => Console.print("can't read version {version} yet")
      else => Console.print("damaged: {reason}")
    }
  }
}
```

`json.decode<Snapshot<T>>` reads a snapshot too, but a version with other fields fails there as if it were damaged.

**An edit that leaves a snapshot consistent can't be noticed,** and may make its answers wrong, so sign or checksum one that you need to trust. Even then, the restored summary never panics, and returns only values that the snapshot held or that came later. Its count may be false too, so check that before you combine it.

## Costs
Apart from that exception for close errors, the summary holds O(log(error × count) / error) values, and usually far fewer than the limit that's proved below. For 268 million Ints and an error of 0.01, it held at most about 200 when they came sorted or scattered, and about 1,200 when they came from both ends toward the middle. Adding one took 20 to 60 ns, and 200 ns in that last order.

Values wait in a batch of up to 1 / error. `rank`, `min` and `max` each scan that batch, and cost about the same. Quantiles and cuts sort a copy of it and copy the samples, so ask for many quantiles in one call. Each cut is a copy of a value, so a million parts take 8 MB for Ints, and more for long texts.

The time to combine, save, restore or change the error follows what the summaries hold, and not their counts. Each `combine` takes a few passes over both, so heed the warning above on combining many with the same error.

## What's proved
`stet prove --thorough` checks the proofs. These rules are proved for a stream of any length and arrival order. It may have gone to one summary, or been split among several with the same order and combined in any grouping, and the error may have been changed on the way.
- Each quantile, cut and rank is within `tolerance()` ranks of what sorting the stream would give.
- Each value that's returned was added. The minimum, the maximum and the count are exact, and so are quantiles 0 and 1.
- A higher quantile is never a lower value, whether you ask in one call of `quantiles`, or in two of `quantile` with no change to the summary between them. The cuts that `partition` returns are in order.
- A rank is never negative, or more than the count.
- A query returns none only if the stream is empty. `add` and `rank` fail with `Incomparable` exactly when the value isn't `<=` itself. `add` refuses any other value exactly when the count is 2^56. A refusal changes nothing.
- In a summary that was only ever added to, and kept its first error, the samples and the waiting batch, which `retained()` counts, hold fewer than ⌈1 / error⌉ × (6 × b + 7) values, where b is the number of binary digits in `tolerance()`. For 268 million values and an error of 0.01, that's 13,900.
- Every call ends, and none whose arguments are in range panics, whatever the summary's count, and whatever the two errors are in `combine`. So no index or sum of ranks goes out of range.

These are proved of combining and saving:
- `combine` accepts a summary with the same order exactly when its error is no larger and the count stays within 2^56. A refusal changes nothing, and nor does taking in an empty summary. The receiver keeps its error and its order, and holds no more values than the two did.
- Restoring a summary's snapshot with the same order gives a summary that's the same in every field, so no later call can tell the two apart. `restore_ordered_by` always accepts such a snapshot. That `restore` does is only tested.
- Restoring ends and never panics, for any snapshot, and so does `decode_snapshot`, for any bytes. Restoring accepts only those with version 1 whose values and ranks fit. The summary that it gives returns only values that the snapshot held or that came later, and its calls end and don't panic, as above.

These are proved of changing the error:
- After a change succeeds, the summary has the error that was asked for, keeps its order, and still stands for every value that it had. It holds no more values than before.
- A refusal changes nothing, and nor does giving a summary the error that it already has.
- A change is always accepted if the tolerance doesn't shrink, as with any larger error, or if the summary still holds every value. A smaller error is accepted exactly when the summary knows that each value it holds is at most 2 × t + 1 ranks from the next, where t is the new tolerance.

### Where the proofs stop
- They're checked for Int, F64 and Text in their usual order, and for Ints in any order that's given as a table. The code is the same for other types and orders, but those are only tested.
- The rules on how accurate answers are, which values are returned and in what order, and when a summary or its own snapshot is accepted all need a consistent order: one that's transitive and can compare any two values. The usual orders are proved to be consistent. Nothing checks that yours is, and the answers mean little if it isn't.
- "The same order" means the usual order on both sides, or the very same function. If `combine` accepts a summary with another function, its answers aren't proved to be accurate, and they mean little if the two orders disagree.
- The proofs can't see the stream behind a snapshot, so they measure a restored summary against a made-up one that fits the snapshot. That it's accurate for the real stream follows from its being the same as the original.
- A comparison of your own may panic or never end, and any call may run out of memory.
- The bound on memory counts values, and not bytes.
- A module that says `must not panic` can't call `add` or `quantile`, for example, since Stet doesn't use these proofs for that line. Say `must only panic explicitly`, and put `claim never panics` on your functions that call it.

## What's only tested
`stet test --thorough --scripts` runs the tests. They compare every kind of answer with sorting the whole stream, after any mix of adding, combining and changing the error, and test/fleet.stet sends 200 servers' summaries through JSON. These rules are tested, but not proved:
- The summary holds nothing that `retained()` leaves out. One test weighs a copy of it, and streams of 8 million values run under a limit on the heap.
- It stays well below the proved limit on memory, for ten arrival orders and against an adversary who can see the samples.
- A summary that takes in others with half its error keeps to that limit. That's tested for the same orders and adversary, and for one count of 2^56.
- A summary keeps to the limit after a change of error: at once if the error is doubled, and as more values are added, for the same orders and adversary.
- A snapshot comes back from JSON unchanged. The tests also cover which JSON is accepted, and which reason is given for refusing a snapshot, including an unknown version with any other fields.
- `combine` refuses a summary whose values show another order.
- Importing the package gives a program nothing to prove, even with a comparison that can overflow or panic. test/importer.sh builds such a program, a server's shared summary with `claim never panics`, and the examples above. It also checks what the first example prints.
- An importer's own `claim never panics` can be proved. test/never_panics.sh tries each call for floats, and slow/never_panics.sh does for integers, durations, text, bytes and a record too.
- `min` and `max` take about as long as `rank`, which test/min_max_speed.stet times.
- `near` rounds a float as described, parts have the sizes given above, and the way to get no empty parts works.
