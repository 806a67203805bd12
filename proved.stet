// This file is only here for its proofs. It has no "pub module" line, so the package's users can't
// import it.
//
// Generic code is proved for the types and orders that it's given, so these functions give it some.

// A summary may live in a server's shared state, where a panic would end the server. This line
// covers the whole package. It's here because in quantiles.stet it would bind importers too.
must only panic explicitly

import ./quantiles { Fraction, PartCount, RankError, Snapshot, Summary, decode_snapshot }

pub data Questions { low: Fraction, high: Fraction, many: List<Fraction>, parts: PartCount }

pub fn use_with_ints(error: RankError, saved: Snapshot<Int>, value: Int, questions: Questions) {
  use_with_usual_order(error, saved, value, questions)
}

pub fn use_with_floats(error: RankError, saved: Snapshot<F64>, value: F64, questions: Questions) {
  use_with_usual_order(error, saved, value, questions)
}

pub fn use_with_texts(error: RankError, saved: Snapshot<Text>, value: Text, questions: Questions) {
  use_with_usual_order(error, saved, value, questions)
}

fn use_with_usual_order<T: Owned + Copy + Ordered>(
  error: RankError,
  saved: Snapshot<T>,
  value: T,
  questions: Questions,
) {
  claim never panics
  claim terminates

  summary = Summary<T>.new(error)
  spec other = Summary<T>.new(saved.error)
  restored = Summary<T>.restore(saved) catch _ { return }

  // It's restored as `restore_ordered_by` claims.
  prove restored.is_restored_from(saved)

  // All of these have the usual order, so `combine` joins their streams.
  prove summary.has_order_of(other) and summary.has_order_of(restored)
  use(summary, restored, value, questions)
}

// A list of pairs can be any order on the values that a stream has, with ties, or no order at all.
pub fn use_with_any_order(
  error: RankError,
  pairs: [(Int, Int)],
  saved: Snapshot<Int>,
  value: Int,
  questions: Questions,
) {
  restored = Summary<Int>.restore_ordered_by(saved, is_listed(pairs, _, _)) catch _ { return }
  use(Summary<Int>.ordered_by(error, is_listed(pairs, _, _)), restored, value, questions)
}

fn is_listed(pairs: [(Int, Int)], a: Int, b: Int) -> Bool { pairs.has((a, b)) }

pub fn use_json(source: [u8]) {
  claim never panics
  claim terminates

  _ = decode_snapshot<Snapshot<Int>>(source) catch _ {}
  _ = decode_snapshot<Snapshot<F64>>(source) catch _ {}
  _ = decode_snapshot<Snapshot<Text>>(source) catch _ {}
}

pub fn use_near(number: F64) {
  claim never panics
  claim terminates

  _ = (Fraction.near(number), RankError.near(number))
}

// This is proved for any two summaries, and not just the ones above.
fn use<T: Owned + Copy>(summary: Summary<T>, other: Summary<T>, value: T, questions: Questions) {
  // Unlike the `must` line, these cover the calls of std too.
  claim never panics
  claim terminates

  Questions { low, high, many, parts } = questions
  _ = (summary.min(), summary.max(), summary.quantile(low), summary.quantiles(many))
  _ = (summary.partition(parts), summary.tolerance(), summary.retained(), summary.snapshot())

  // Without this, the law would only be proved for Int.
  proof summary.higher_quantile_is_never_lower(low, high)

  // The same goes for this one.
  proof summary.restoring_gives_it_back()

  _ = summary.rank(value) catch _ {}

  // Each edit has its own copy. After another, it would only be proved for what that one leaves.
  var changed = copy summary, combined = copy summary, added = copy summary
  changed.change_error(other.error) catch _ {}
  combined.combine(other) catch _ {}
  added.add(value) catch _ {}
}
