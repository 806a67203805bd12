# Reviews

## 2027-01-06: after `change_error` (22d1d5c)
**No bug was found.**

### What was tried
- 3,000 random runs of 40 steps, mixing adds, combining in both directions, JSON and changes of error, with sorted, inward, random and heavily tied values. After each step, the cuts, ranks, ends and count were compared with sorting. 15,619 smaller errors were accepted, and the 8,334 that were refused changed nothing.
- Memory for 4 million values in seven orders, added or taken in at half the error, with and without a slightly larger error every 99 values. At an error of 0.01 it held at most 960, where the limit is 10,300.
- 12 million values at errors from 0.000000001 to 0.999999999. Adding them took under 5 s, and a query or a change under 2 s.
- JSON with infinities, -0.0, the largest integers, bytes and odd text, and snapshots that were cut short or edited. NaN inside tuples, lists and records. `RankError.near` for every multiple of 0.000001.

### For the owner to decide
README.md or NOTES.md names each of these gaps, so they aren't counted as bugs. Each was seen, and could hurt a user.
1. **A running summary can seldom be made finer,** though the ticket asks for that. With error 0.01 and just 1 to 100, a change to 0.001 is refused. After 4 million random values, so is 0.009999999. Dropped values can't be brought back, so see the open question in NOTES.md. But 100,000 sevens are also refused 0.005, as having "dropped values that so small an error needs", though every answer would be exact.
2. **Combining many summaries with the same error takes quadratic time.** The README warns of the memory, but doesn't spell this out. With 100 random values in each and every error 0.01, taking in 2,000 took 3.5 s, 8,000 took 65 s, and 16,000 took 268 s and left 449,519 values held. With half the error, 20,000 of 200 values took 0.5 s.
3. **The wrong order can give wrong answers with no warning.** A summary with error 0.01 that ignores case got "key0000" to "key0999", with "KEY0005" in capitals. Plain `restore` accepted its snapshot, and a summary with the usual order took it in. Both gave the minimum "key0000", where in their order it's "KEY0005".
4. **A comparison written as `not (b < a)` lets a NaN in.** After a NaN and then 0 to 999, scattered, the minimum was NaN.
5. **A consistent edit of a snapshot isn't noticed.** For 1 to 1,000, with the last sample's value changed to 9,000, the restored maximum was 9,000.
6. **A later version with other fields isn't reported as a later version.** `{"version":2,"error":0.1,"count":0,"tuples":[]}` fails in `json.decode` with `"samples": is needed`, so a caller never sees `:unknown_version(2)`.

### What's called proved
Each line was read against its claims, and three slips were tried in a scratch copy. A wrong rank in combining was caught. These two passed `stet prove --thorough`:
- **`Summary.restore` refusing a good snapshot,** whose count is 12,345. Only `restore_ordered_by` is proved to accept one. The README now says so.
- **`combine` panicking on a summary with a larger error** and that count. Since 0ca2bb7, `use` in proved.stet changes to the other's error just before it combines, so it never reaches that refusal, and only takes in a finer summary when that change was refused. test/importer.sh does catch this slip, by its own proof for u32. The README now names the gap.

The README also now says that "the same order" means the very same function in the proofs, and that two quantiles are only proved to be in order if the summary doesn't change between the calls.
