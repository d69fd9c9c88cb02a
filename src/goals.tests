test "transmission is judged to the nearest billionth of a percent" {
  for hundredths in 9900..=10_000 {
    goal = F64(hundredths) / 100.0
    share = F64(hundredths) / 10_000.0
    expect meets_transmission(share - 4e-12, goal) and not meets_transmission(share - 6e-12, goal)
  }

  expect meets_transmission(-1e-15, each(none, 0.0))
}
