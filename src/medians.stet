// The median of some figures, and the range in which their true median is likely to lie.
import ./losses { Meters }

pub data Range { low: Meters, high: Meters }

// Fewer figures than this say too little about their scatter.
const min_for_range = 5

// It's the middle figure, or the mean of the middle two, rounded with halves to even.
pub spec fn is_median<D: Decimal>(median: D, figures: [D]) -> Bool {
  sorted = figures.sorted()
  figures.size > 0 and {
    twice = sorted[(figures.size - 1) / 2].units + sorted[figures.size / 2].units
    error = (2 * median.units - twice).abs()
    error == 0 or (error == 1 and median.units % 2 == 0)
  }
}

pub fn median<D: Decimal>(figures: [D]) -> D {
  require not figures.is_empty()
  claim is_median(result, figures)

  sorted = figures.sorted()
  (sorted[(sorted.size - 1) / 2] + sorted[sorted.size / 2]).div(2, :half_even)
}

// count ≤ n/2 − ¾√n, with both sides squared so that it's exact.
spec fn may_leave_out(count: Int, n: Int) -> Bool {
  2 * n - 4 * count >= 0 and (2 * n - 4 * count) * (2 * n - 4 * count) >= 9 * n
}

// How many of n figures to leave out at each end, which is n/2 − ¾√n, rounded down.
fn left_out(n: Size) -> Size {
  require n >= min_for_range
  claim may_leave_out(result, n) and not may_leave_out(result + 1, n)
  claim 2 * result < n

  three_roots = (9 * n - 1).isqrt() + 1  // 3√n, rounded up.
  (2 * n - three_roots) / 4
}

pub spec fn is_likely_range(range: Range, figures: [Meters]) -> Bool {
  sorted = figures.sorted()
  n = figures.size
  any count in 0..n {
    may_leave_out(count, n)
      and not may_leave_out(count + 1, n)
      and range.low == sorted[count]
      and range.high == sorted[n - 1 - count]
  }
}

pub fn likely_range(figures: [Meters]) -> Range? {
  claim (result is not none) == (figures.size >= 5)
  claim if result is some(range) { is_likely_range(range, figures) }

  // A range always holds the median that's shown beside it.
  claim if result is some(range) { range.low <= median(figures) <= range.high }

  if figures.size < min_for_range { return none }
  sorted = figures.sorted()
  count = left_out(sorted.size)
  Range { low: sorted[count], high: sorted[sorted.size - 1 - count] }
}
