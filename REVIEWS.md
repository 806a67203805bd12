# Reviews

## 2027-01-06: after `change_error` (22d1d5c)
**No bug was found.**

### What was tried
- 3,000 random runs of 40 steps, mixing adds, combining in both directions, JSON and changes of error, with sorted, inward, random and heavily tied values. After each step, the cuts, ranks, ends and count were compared with sorting. 15,619 smaller errors were accepted, and the 8,334 that were refused changed nothing.
- Memory for 4 million values in seven orders, added or taken in at half the error, with and without a slightly larger error every 99 values. At an error of 0.01 it held at most 960, where the limit is 10,300.
- 12 million values at errors from 0.000000001 to 0.999999999. Adding them took under 5 s, and a query or a change under 2 s.
- JSON with infinities, -0.0, the largest integers, bytes and odd text, and snapshots that were cut short or edited. NaN inside tuples, lists and records. `RankError.near` for every multiple of 0.000001.

### For the owner to decide
README.md or NOTES.md names each of these gaps, so they aren't counted as bugs. Each was seen, and could hurt a user.
1. **A running summary can seldom be made finer,** though the ticket asks for that. With error 0.01 and just 1 to 100, a change to 0.001 is refused. After 4 million random values, so is 0.009999999. Dropped values can't be brought back, so see the open question in NOTES.md. But 100,000 sevens are also refused 0.005, as having "dropped values that so small an error needs", though every answer would be exact.
2. **Combining many summaries with the same error takes quadratic time.** The README warns of the memory, but doesn't spell this out. With 100 random values in each and every error 0.01, taking in 2,000 took 3.5 s, 8,000 took 65 s, and 16,000 took 268 s and left 449,519 values held. With half the error, 20,000 of 200 values took 0.5 s.
3. **The wrong order can give wrong answers with no warning.** A summary with error 0.01 that ignores case got "key0000" to "key0999", with "KEY0005" in capitals. Plain `restore` accepted its snapshot, and a summary with the usual order took it in. Both gave the minimum "key0000", where in their order it's "KEY0005".
4. **A comparison written as `not (b < a)` lets a NaN in.** After a NaN and then 0 to 999, scattered, the minimum was NaN.
5. **A consistent edit of a snapshot isn't noticed.** For 1 to 1,000, with the last sample's value changed to 9,000, the restored maximum was 9,000.
6. **A later version with other fields isn't reported as a later version.** `{"version":2,"error":0.1,"count":0,"tuples":[]}` fails in `json.decode` with `"samples": is needed`, so a caller never sees `:unknown_version(2)`.

### What's called proved
Each line was read against its claims, and three slips were tried in a scratch copy. A wrong rank in combining was caught. These two passed `stet prove --thorough`:
- **`Summary.restore` refusing a good snapshot,** whose count is 12,345. Only `restore_ordered_by` is proved to accept one. The README now says so.
- **`combine` panicking on a summary with a larger error** and that count. Since 0ca2bb7, `use` in proved.stet changes to the other's error just before it combines, so it never reaches that refusal, and only takes in a finer summary when that change was refused. test/importer.sh does catch this slip, by its own proof for u32. The README now names the gap.

The README also now says that "the same order" means the very same function in the proofs, and that two quantiles are only proved to be in order if the summary doesn't change between the calls.

## 2027-01-06: a second look, at what that review left out (88ff671)
**One minor bug was found, which stops an importer's release. No answer was wrong.**

### The bug: `claim never panics` isn't proved for a caller of `change_error` on F64 or Duration
**Input.** In a new project that has added the package, run `stet prove --thorough` on this src/main.stet:

```stet
must only panic explicitly

import me/quantiles { RankError, Summary }

fn retune(edit summary: Summary<F64>, error: RankError) {
  claim never panics

  summary.change_error(error) catch _ {}
}

fn main() {
  var summary = Summary<F64>.new(0.01)
  retune(edit summary, 0.1)
}
```

**The right answer** is that it passes. README.md tells importers to write just those two lines, says that these calls are proved not to panic for F64, and says that importing gives a program nothing to prove.

**What it did.** It printed "src/main.stet:6: not proved: it depends on `retune` (line 5), which isn't proved to return", and `stet release` built nothing. The message names no line of the package. The program itself runs without a panic.
- It also fails for Duration, even with `--fresh`, and passes for Int, u32 and Text.
- A function that combines and then changes the error fails in the same way for F64, Duration, `List<u8>` and a record of an F64 and a Text. Adding `claim terminates`, as the message advises, didn't help for F64.
- For F64, it passes with the literal 0.1 in place of `error`, or without the claim. So does test/importer.sh's shared monitor when it's changed to F64, so that edit alone won't reproduce it.

### What else was tried
- 20,011 values of each of eleven types, through JSON and back, with the cuts and their ranks checked against the whole stream: Moment, F32, u64, a Decimal, Char, Bool, `Int?`, tuples, lists, records with optional fields, and text that looks like JSON.
- Snapshots as another language might rewrite them, with `1e-05`, `2.0`, a quoted error or fields in another order. Those restored. A repeated field, a null list, an error with ten places and two snapshots run together were refused.
- Importers that claim no panics for all the main calls, with nine types and orders. Only the bug above failed.
- Memory while taking in 30,000 summaries with half the error and the widest gaps allowed, from both ends toward the middle, with equal, growing, shrinking and random counts of up to 2^40. It reached at most 14% of the limit.
- Adding to a summary that had grown to 116,823 values by combining. A million more took 0.1 s, and left 104.

### For the owner to decide
README.md names each of these limits, so they aren't counted as bugs. Each was seen, and could hurt a user.
1. **One forged snapshot can make a monitor's next `add` panic.** A consistent snapshot of 4 KB, with a count of 2^56 - 1,000, was restored and taken in by a summary of 1 to 1,000. The median became the forged value, and the next `add` panicked. The README names the count's limit, but also calls restoring "safe for a snapshot from anywhere", and doesn't say that a sender can use up the count.
2. **`PartCount.of(n)` isn't enough of a check for a number from outside,** though it's the one that the README advises. It accepts 1,000,000,000,000, and `partition` then ends the program for lack of memory, on a summary of 1,000 values.
3. **`min()` and `max()` cost as much as any quantile.** With an error of 0.00001 and 1.1 million random values, calling `max()` after each `add` took 6 ms a call. With 0.001, it took 0.02 ms.
