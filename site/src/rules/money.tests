import ./helpers { day }

test "a thing loses value month by month, down to a fifth" {
  expect [0, 1, 30, 59, 60, 600].map(months => share_left(months, 5)) == [100, 98, 60, 21, 20, 20]
}

test "age is in whole months, and a date in the future counts as new" {
  expect age_in_months(day("2024-05-20"), day("2026-06-19")) == 24
  expect age_in_months(day("2024-05-20"), day("2026-06-20")) == 25
  expect age_in_months(day("2999-01-01"), day("2026-06-20")) == 0
}

test "a fraction of a cent goes to the crew" {
  expect share_of(0.99, 50) == 0.49
  expect share_of(420.00, 73) == 306.60
}
