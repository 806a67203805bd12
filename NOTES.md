# Notes

## Rules that must always hold
The rules about answers hold however the values reached the summary: in any order, split in any way among summaries with the same order, and combined in any order and grouping.

1. A quantile, a rank or a cut is never further from what sorting all of my values would give than the summary's error. That's the error that I chose for it, or the last that I changed it to. After a change it still stands for every value that it had, in the same order, and the new error covers those too.
2. Every value that I get back is one that I put in.
3. The minimum, the maximum and the count are exact.
4. Asking for a higher quantile never gives me a lower value.
5. For a fixed error, memory grows only with the logarithm of the count, whatever order my values came in. The one exception is a summary that has taken in another with more than half its error, which may grow with the number combined. Even then, combining or changing the error never leaves more values held than there were before, and at least doubling the error brings a summary within the limit for the new one at once.
6. A value that can't be compared, such as NaN, never spoils my other answers. If I bring my own comparison, it has to say that such a value isn't `<=` itself.
7. A restored summary answers exactly as the original does, and goes on doing so when both get the same values, summaries and changes of error.
8. Restoring always ends and never panics, whatever the snapshot holds. If it's accepted, the summary never panics, and returns only values that the snapshot held or that came later.
9. Adding a value never panics, whatever the summary was restored from or has taken in, unless my own comparison does.
10. A refusal leaves every summary as it was.
11. Giving a summary the error that it already has changes no answer, now or later.
12. A smaller error is refused exactly when the summary can no longer meet it, going by the ranks that it knows, with its waiting values counted in. Ties aren't looked at, so it may be refused even for a stream of one repeated value.
13. A snapshot of an unknown version is refused as that, whatever its other fields are. Its JSON has to be read by `decode_snapshot` for that.

## Other rules
- The same stream always gives the same answers. But the order and grouping in which summaries are combined may change an answer, within the error.
- Among values that tie without being equal, such as 0.0 and -0.0, a query may return any one.
- If there are more parts than values, `partition` still returns `parts - 1` cuts, and some repeat.
- A summary shows its order by all the values that it holds, however few. One that's ordered highest first is refused as soon as it has two different values, and so is one that holds a value that the receiver can't compare.
- If there are several reasons to refuse a summary, the one that's given is the first of these: its error, its order, the count. For a snapshot, it's the first of these: its version, a value that can't be compared, its order, its ranks.
- A snapshot is refused if it has a whole batch of values waiting, or a sample's band is out of range, since no summary writes either. The reason is the one for ranks that don't fit.
- In a snapshot's JSON, an extra field is ignored, and a sample with no band is in band 0.
- In JSON, a version of 2.0 or 2e0 is unknown version 2. One that's too long for an Int is reported as the nearest Int, but is damage if it's written with a point or an exponent, as 1e30 is. An object that gives its version twice is damaged too.
- Any change to a different error, even a smaller one, may drop values and move an answer within the new error. So a small error that would be accepted at once may be refused after a step part of the way there.
