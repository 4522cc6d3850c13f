test "an average is rounded to the nearest, with halves away from zero" {
  expect [-7, -6, -5, -2, -1, 0, 1, 2, 5, 6, 7].map(total => average(total, 4))
    == [-2, -2, -1, -1, 0, 0, 0, 1, 1, 2, 2]
}

test "thousandths are printed with three decimals" {
  expect [0, 7, -7, -1000, 94_500].map(thousandths => thousandths_text(thousandths))
    == ["0.000", "0.007", "-0.007", "-1.000", "94.500"]
}
