# Notes

## Open questions about the spec
- How should a version that's too long for an Int be reported? `:unknown_version` holds an Int, and changing that would break its callers. So such a version is refused as unknown, but with the nearest Int as its number. If it's written with a point or an exponent, as 1e30 is, it's refused as damaged.

## Rules that must always hold
1. A quantile, a rank or a cut is never further from what sorting the whole stream would give than the error that I chose, whatever order my values came in. If I've changed the error, the new one covers the earlier values too.
2. Every value that I get back is one that I put in.
3. The minimum, the maximum and the count are exact.
4. Asking for a higher quantile never gives me a lower value.
5. For a fixed error, memory grows only with the logarithm of the count, whatever order my values came in. The one exception is a summary that has taken in another with more than half its error, which may grow with the number combined.
6. A value that can't be compared, such as NaN, never spoils my other answers. If I bring my own comparison, it has to say that such a value isn't `<=` itself.
7. However my values were split among summaries with the same order, and in whatever order and grouping I combined those, every answer is within the receiver's error of sorting them all. The other rules about answers hold too.
8. Combining never leaves more values held than the two held between them.
9. A restored summary answers exactly as the original does, and goes on doing so when both get the same values, summaries and changes of error.
10. Restoring always ends and never panics, whatever the snapshot holds. If it's accepted, the summary never panics, and returns only values that the snapshot held or that came later.
11. A refusal leaves every summary as it was.
12. After a change of error succeeds, the summary's error is the one that I asked for, and it still stands for every value that it had, in the same order.
13. A change of error never leaves more values held than before. If it at least doubles the error, the summary is at once within the limit on memory for the new one, even if it had grown by combining.
14. Giving a summary the error that it already has changes no answer, now or later.
15. Adding a value never panics, whatever the summary was restored from or has taken in, unless my own comparison does.
16. A snapshot of an unknown version is refused as that, whatever its other fields are. Its JSON has to be read by `decode_snapshot` for that.
17. A smaller error that the summary can no longer meet is refused, even where ties would have allowed it.

## Other rules
- Quantile q of n values means rank ⌈q × n⌉, counting from 1, and quantile 0 means rank 1. So the median of 1, 2, 3, 4 is 2.
- A value's rank counts the values that are strictly below it, and not its equals.
- A cut belongs to the part before it.
- `Fraction.near` rounds a float to the nearest nine places. So two thirds becomes 0.666666667, and that quantile of 1, 2, 3 is 3, where `partition(3)` cuts at 2.
- The only check of a caller's comparison is that each value is `<=` itself.
- An error of 0 is refused.
- Asking a question never changes a later answer, and the same stream always gives the same answers.
- Among values that tie without being equal, such as 0.0 and -0.0, a query may return any one.
- If there are more parts than values, `partition` still returns `parts - 1` cuts, and some repeat.
- The order and grouping in which summaries are combined may change an answer, within the error.
- A summary shows its order by all the values that it holds, however few. One that's ordered highest first is refused as soon as it has two different values, and so is one that holds a value that the receiver can't compare.
- If there are several reasons to refuse a summary, the one that's given is the first of these: its error, its order, the count.
- In JSON, a version of 2.0 or 2e0 is unknown version 2. An object that gives its version twice is damaged.
- A snapshot is refused if it has a whole batch of values waiting, or a sample's band is out of range, since no summary writes either. The reason is the one for ranks that don't fit.
- A smaller error is accepted exactly when the ranks that the summary knows, with its waiting values counted in, are close enough for the new tolerance. Ties aren't looked at, so it may be refused even for a stream of one repeated value.
- Any change to a different error, even a smaller one, may drop values and move an answer within the new error. So a small error that would be accepted at once may be refused after a step part of the way there.
