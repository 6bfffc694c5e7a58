test "a length that's just out of tolerance doesn't read as the tolerance" {
  expect [0, 1, 300, 301, -301, 1200].map(length => millimeters(length))
    == ["0.00 mm", "0.01 mm", "0.30 mm", "0.31 mm", "0.31 mm", "1.20 mm"]
}

test "nor does a tension" {
  expect [799, 800, 1000, 1200, 1201].map(tension => percent(tension)) == [79, 80, 100, 120, 121]
}
