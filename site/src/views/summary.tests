test "a summary has every note, and a reason for each check that has no finding" (drawn: Survey) {
  var survey = drawn
  survey.skip_the_rest()
  for part in Part.all {
    if survey.notes.has(part) { survey.notes[part] = "about {part.name}." }
  }

  words = (marks(survey) + unexamined(survey)).join("\n")
  for _, note in survey.notes { expect words.contains(note) }
  found = Part.all.count(part => survey.grade(part) is not none)
    + Locker.all.count(locker => survey.has_opened(locker))
    + (if survey.gauge() is none { 0 } else { 1 })
  expect found + unexamined(survey).size == survey.checks_done()
}
