# quantiles
A Greenwald-Khanna summary. It keeps a small sample of a stream that's too long to store, and from that says which value lies at a quantile, how many values are below another, and where to cut the data into equal parts. You choose the error, and it holds for every answer, whatever order the values arrive in.

Add this folder to a project with `stet add DIR me/quantiles`, and then:

```stet
import me/quantiles { Summary }

fn main() {
  var latency = Summary<Int>.new(0.001)  // Ranks may be off by 0.1% of the count.
  for ms in 1..=1_000_000 { latency.add(ms) }

  p99 = latency.quantile(0.99) else return  // This is none if nothing was added.
  Console.print("p99 is {p99}")                           // 990000, give or take 1000
  Console.print("{latency.rank(250_001)} were faster")    // 250000, give or take 1000
  Console.print("cut at {latency.partition(4) else []}")  // Near 250000, 500000 and 750000
}
```

`Summary<T>.new` works for any type that has `<` and owns its data: numbers, Text (but not Str), Duration, tuples, and records that are `Ordered`. For another type or another order, pass a function that acts like `<=`:

```stet
import me/quantiles { Summary }

fn is_at_most(a: Text, b: Text) -> Bool { a.lower_ascii() <= b.lower_ascii() }

fn main() {
  var keys = Summary<Text>.ordered_by(0.01, is_at_most)
  for key in ["pear", "Fig", "apple", "Quince"] { keys.add(key) }
  Console.print(keys.quantile(0.5) else "")  // Fig
}
```

For floats, don't write that function as `not (b < a)`. It ties a NaN with everything, so the NaN isn't refused, and it spoils the other answers.

demo/main.stet is a longer program, which tracks latency and splits a table.

## Calls
| Call | What it does |
|-|-|
| `add(value)` | Adds a value. It fails with `Incomparable` for a NaN, and then changes nothing. |
| `quantile(q)` | Returns the value at about rank ⌈q × count⌉, counting from 1. |
| `quantiles([q, …])` | Returns several, for little more than the cost of one. |
| `rank(value)` | Returns about how many values are strictly below this one. It fails for a NaN. |
| `partition(parts)` | Returns `parts - 1` cuts, in order. Each part ends with its cut. It panics if `parts` is below 1, so check a number from outside with `PartCount.of(n)`. |
| `min()`, `max()`, `count` | These are exact. |
| `tolerance()` | Returns how many ranks an answer may be off by, which is ⌊error × count⌋. |
| `retained()` | Returns how many values the summary holds. |

The calls that return values return none if the stream is empty. Queries only read the summary.

The error and the fractions are decimals with nine places, so literals such as `0.99` are exact. For a float, use `RankError.near(x)` or `Fraction.near(x)`, which return none if it's out of range. A fraction is from 0 to 1, and an error is between them. `RankError.near` rounds down, so the error is never more than you asked for, and `Fraction.near` rounds to the nearest. That can move an answer by a rank, and by one more for each two billion values, so use `partition` for exact shares such as thirds.

**The error is in ranks, and not in values.** With an error of 0.01, "p99" may be anything from p98 to the maximum, so choose an error that's well below the tail that you care about.

**Equal values share a range of ranks,** and an answer is right if any of those is close enough. A cut can't separate them, so heavy duplication makes parts uneven and can repeat a cut. If you don't want empty parts, drop each cut that ties with the one before it or with `max()`. With distinct values, a part's size is within twice the tolerance of an equal share, rounded up or down. So choose an error that's well below 1 / (2 × parts), or even distinct values can repeat a cut.

## Costs
The summary holds O(log(error × count) / error) values, and usually far fewer than the limit that's proved below. For 268 million Ints and an error of 0.01, it held at most about 200 when they came sorted or scattered, and about 1,200 when they came from both ends toward the middle. Adding one took 20 to 60 ns, and 200 ns in that last order.

Values wait in a batch of up to 1 / error. `rank` scans that batch. The queries that return values sort a copy of it and copy the samples, so ask for many quantiles in one call.

## What's proved
For a stream of any length and arrival order:
- Each quantile, cut and rank is within `tolerance()` ranks of what sorting the stream would give.
- Each value that's returned was added. The minimum, the maximum and the count are exact, and so are quantiles 0 and 1.
- A higher quantile is never a lower value, whether you ask in two calls of `quantile` or one of `quantiles`. The cuts that `partition` returns are in order.
- A rank is never negative, or more than the count.
- A query returns none only if the stream is empty. `add` and `rank` refuse only a value that isn't `<=` itself, and that changes nothing.
- The samples and the waiting batch, which `retained()` counts, hold fewer than ⌈1 / error⌉ × (6 × b + 7) values, where b is the number of binary digits in `tolerance()`. For 268 million values and an error of 0.01, that's 13,900.
- Every call ends, and none whose arguments are in range panics before the count passes 2^56. So no index or sum of ranks goes out of range.

### Where the proofs stop
- They're checked for Int, F64 and Text in their usual order, and for Ints in any order that's given as a table. The code is the same for other types and orders, but those are only tested.
- The first three lines need a consistent order, which is one that's transitive and can compare any two values. The usual orders are proved to be. Nothing checks that yours is, and the answers mean little if it isn't.
- A comparison of your own may panic or never end, and any call may run out of memory.
- The count's limit is checked at run time, and `add` panics there.
- The bound on memory counts values, and not bytes.
- A module that says `must not panic` can't call `add` or `quantile`, for example, since Stet doesn't use these proofs for that line. Say `must only panic explicitly`, and put `claim never panics` on your functions that call it. One that adds has to check first that `count < Size.largest()`.

## What's only tested
- That the summary holds nothing that `retained()` leaves out. One test weighs a copy of it, and streams of 8 million values run under a limit on the heap.
- That it stays well below the proved limit, for ten arrival orders and against an adversary who can see the samples.
- That importing the package gives a program nothing to prove, even with a comparison that can overflow or panic. test/importer.sh builds one, a server's shared summary with `claim never panics`, and the examples above.
- Rounding a float with `near`, the sizes of parts, and the way to get no empty ones.

The tests also compare every kind of answer with sorting the whole stream.
