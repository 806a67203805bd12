# Notes

## Open questions about the spec
- **Which rank does a quantile mean?** The spec allows "for rounding to whole ranks", and doesn't say which way. Quantile q of n values means rank ⌈q × n⌉, counting from 1, and quantile 0 means rank 1. So the median of 1, 2, 3, 4 is 2.
- **Does a value's rank count its equals?** No. The spec asks "how many values fall below another", so it counts those that are strictly below.
- **Which part does a cut belong to?** The one before it, since a cut is the quantile at that point.
- **Which way should a float's fraction round?** `Fraction.near` takes the nearest nine places, so two thirds becomes 0.666666667, and that quantile of 1, 2, 3 is 3, where `partition(3)` cuts at 2. This is taken as the spec's "rounding to whole ranks". Rounding down would give 2, but would stop a float just below 1 from meaning the maximum.
- **Should a caller's comparison be checked?** The spec asks the caller for a consistent one, so the only check is that each value is `<=` itself. One that ties a NaN with everything, such as `not (b < a)`, gives wrong answers with no warning. More checks would cost comparisons on each `add`, and still miss some.

## Rules that must always hold
1. A quantile, a rank or a cut is never further from what sorting the whole stream would give than the error that I chose, whatever order my values came in.
2. Every value that I get back is one that I put in.
3. The minimum, the maximum and the count are exact.
4. Asking for a higher quantile never gives me a lower value.
5. For a fixed error, memory grows only with the logarithm of the count, whatever order my values came in.
6. A value that can't be compared, such as NaN, never spoils my other answers. If I bring my own comparison, it has to say that such a value isn't `<=` itself.

## Other rules
- Asking a question never changes a later answer, and the same stream always gives the same answers.
- Among values that tie without being equal, such as 0.0 and -0.0, a query may return any one.
- If there are more parts than values, `partition` still returns `parts - 1` cuts, and some repeat.
