test "gear is counted across the lockers that were opened" {
  var survey = Survey {}
  survey.lockers[:on_deck] = :seen(Map.of([(1, 4), (2, 1)], pair => pair))
  survey.lockers[:cabins] = :seen(Map.of([(1, 2)], pair => pair))
  survey.lockers[:port_locker] = :skipped(:jammed)
  expect [1, 2, 3].map(id => survey.count_aboard(id)) == [6, 1, 0]
  expect survey.has_opened(:cabins) and not survey.has_opened(:port_locker)
}

test "skipping the rest completes a survey, and keeps what was seen" (start: Survey) {
  var survey = start
  survey.skip_the_rest()
  expect survey.is_complete() and survey.checks_done() == 27
  expect start.is_complete() == (start.checks_done() == 27)
  expect Part.all.all(part => survey.grade(part) == start.grade(part))
  expect Locker.all.all(locker => survey.has_opened(locker) == start.has_opened(locker))
  expect survey.gauge() == start.gauge()
}
