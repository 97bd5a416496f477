test "a median is the middle figure, or the mean of two with halves to even" {
  expect median<Meters>([9.0, -1.0, 2.5]) == 2.5
  expect median<Meters>([0.2, 0.1]) == 0.2 and median<Meters>([0.2, 0.3]) == 0.2
  expect median<Meters>([-0.2, -0.1]) == -0.2 and "{median<Meters>([-0.1, 0.0])}" == "0.0"
}

test "there's no range with under 5 figures" {
  expect likely_range(List.filled(each(0..5), Meters.units(7))) is none
}

test "a range leaves out more at each end as the figures grow in number" {
  expect likely_range([5.0, 1.0, 4.0, 2.0, 3.0]) == Range { low: 1.0, high: 5.0 }
  expect likely_range([5.0, 1.0, 90.0, 4.0, 2.0, 3.0]) == Range { low: 2.0, high: 5.0 }

  // At 16 and 64, n/2 − ¾√n is a whole number.
  expect [8, 9, 15, 16, 17, 63, 64, 100].map(n => left_out(n)) == [1, 2, 4, 5, 5, 25, 26, 42]
}

test "the count that's left out agrees with the formula in floating point" {
  for n in 5..5000 {
    expect F64(left_out(n)) == (F64(n) / 2.0 - 0.75 * F64(n).sqrt()).floor()
  }
}
