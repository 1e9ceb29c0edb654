test quotient {
  0, 0    => "-"
  1, 3    => "0.3"
  1, 4    => "0.3"
  199, 20 => "10.0"
}

test "a percentile is one of the values" {
  values = List.filled_by(20, index => index + 1)
  expect [50, 95, 100].map(percent => percentile(values, percent)) == ["10", "19", "20"]
  expect percentile([7], 50) == "7" and percentile([], 50) == "-"
}
