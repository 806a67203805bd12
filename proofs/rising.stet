// Why a summary's answers are in order.

part of quantiles

// An answer for a later point is never lower, whichever calls the two came from.
pub proof fn Summary.answers_rise(
  self,
  low: T,
  high: T,
  low_part: Int,
  high_part: Int,
  parts: Int,
) {
  require @order.is_consistent(), low_part <= high_part, parts >= 1
  require @is_answer(low, low_part, parts), @is_answer(high, high_part, parts)

  claim @order.at_most(low, high)

  // A later point has a rank that's no lower, and so a nearest sample that's no earlier.
  nearest_rises(
    @all_samples(),
    @stream(),
    2 * allowed_error(@error, @count) + 1,
    @order,
    exact_rank(low_part, parts, @count),
    exact_rank(high_part, parts, @count),
  )
}
