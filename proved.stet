// This file is only here for its proofs. It has no "pub module" line, so the package's users can't
// import it.
import ./quantiles { Fraction, PartCount, RankError, Summary }

// Generic code is proved for the types and orders that it's given, so these give it some.

pub fn use_with_ints(error: RankError, value: Int, fraction: Fraction, parts: PartCount) {
  use(Summary<Int>.new(error), value, fraction, parts)
}

pub fn use_with_floats(error: RankError, value: F64, fraction: Fraction, parts: PartCount) {
  use(Summary<F64>.new(error), value, fraction, parts)
}

pub fn use_with_texts(error: RankError, value: Text, fraction: Fraction, parts: PartCount) {
  use(Summary<Text>.new(error), value, fraction, parts)
}

fn use<T: Owned + Copy>(take summary: Summary<T>, value: T, fraction: Fraction, parts: PartCount) {
  summary.add(value)
  _ = (summary.min(), summary.max(), summary.quantile(fraction), summary.quantiles([fraction]))
  _ = (summary.rank(value), summary.partition(parts), summary.tolerance(), summary.retained())
}
