// Why a summary's answers are in order.

part of quantiles

// An answer for a later point is never lower, whichever calls the two came from.
pub proof fn Summary.answers_rise(
  self,
  low: T,
  high: T,
  low_part: Int,
  high_part: Int,
  parts: Int,
) {
  require @order.is_consistent(), low_part <= high_part, parts >= 1
  require @is_answer(low, low_part, parts), @is_answer(high, high_part, parts)

  claim @order.at_most(low, high)

  @readings_rise(@all_samples(), low, high, low_part, high_part, parts)
}

proof fn Summary.quantiles_rise(self, samples: [Sample<T>], fractions: [Fraction], values: [T]) {
  require @is_covered_by(samples), values.size == fractions.size
  require every i, value in values {
    is_read_from(samples, exact_rank(fractions[i].units, whole, @count), value)
  }

  claim every i in 0..values.size {
    every j in 0..values.size {
      if @order.is_consistent() and fractions[i] <= fractions[j] {
        @order.at_most(values[i], values[j])
      }
    }
  } by {
    // Any two of the values were read from the same samples.
    @readings_rise(samples, values[i], values[j], fractions[i].units, fractions[j].units, whole)
  }
}

proof fn Summary.cuts_rise(self, samples: [Sample<T>], parts: PartCount, cuts: [T]) {
  require @is_covered_by(samples)
  require every i, cut in cuts { is_read_from(samples, exact_rank(i + 1, parts, @count), cut) }

  claim if @order.is_consistent() { @order.is_sorted(cuts) }

  prove every j in 0..cuts.size {
    every i in 0..=j {
      if @order.is_consistent() { @order.at_most(cuts[i], cuts[j]) }
    }
  } by {
    @readings_rise(samples, cuts[i], cuts[j], i + 1, j + 1, parts)
  }
}

proof fn Summary.readings_rise(
  self,
  samples: [Sample<T>],
  low: T,
  high: T,
  low_part: Int,
  high_part: Int,
  parts: Int,
) {
  spec low_rank = exact_rank(low_part, parts, @count)
  spec high_rank = exact_rank(high_part, parts, @count)

  require @order.is_consistent(), @is_covered_by(samples), low_part <= high_part, parts >= 1
  require is_read_from(samples, low_rank, low), is_read_from(samples, high_rank, high)

  claim @order.at_most(low, high)

  // A later point has a rank that's no lower, and so a nearest sample that's no earlier.
  nearest_rises(samples, @stream(), gap_limit(@error, @count), @order, low_rank, high_rank)
}
