// Checks how each failure reads when it's printed.
import quantiles { CombineError, CountTooLarge, ErrorTooSmall, Incomparable, RestoreError }

test "a refused value or error says why" {
  expect "{Incomparable {}}"
    == "the value can't be ordered: it holds a NaN, or the comparison uses < in place of <="
  expect "{CountTooLarge {}}"
    == "the summary already has 2^56 values, which is all that it can count"
  expect "{ErrorTooSmall {}}"
    == "the summary has already dropped values that so small an error needs"
}

test "a refused summary says why" {
  expect "{CombineError.larger_error}" == "the other summary has a larger error than this one"
  expect "{CombineError.different_order}"
    == "the other summary's values don't follow this one's order"
  expect "{CombineError.count_too_large}"
    == "the two summaries have more than 2^56 values between them"
}

test "a refused snapshot says why" {
  expect "{RestoreError.unknown_version(2)}" == "the snapshot's version is 2, which is unknown"
  expect "{RestoreError.incomparable}" == "the snapshot has a value that can't be ordered"
  expect "{RestoreError.out_of_order}" == "the snapshot's values are out of order"
  expect "{RestoreError.ranks_do_not_fit}"
    == "the snapshot's ranks don't fit each other, its count or its error"
}
