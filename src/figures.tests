test "figures are rounded toward the shallow side" {
  expect [12_399, 12_000, 99, -1, -450].map(depth => rounded(depth).text())
    == ["12.3", "12.0", "0.0", "-0.1", "-0.5"]
}

test "a bid has room for the widest number, which may be the shallowest" {
  expect width_for(0, 9999) == 4950 and width_for(0, 10_000) == 6630
  expect width_for(-1, 9999) == 5940 and width_for(-9901, 10_000) == 7620
}
