import test_tabs { css, open_tab }

with test_tabs

// Tab goes to each control of the step in turn. Thalassa has a charge on each.
test "no key that only moves records anything, on any control of an inspection" {
  set_time_limit(120s)
  step = Step.all[each(0..Step.all.size)]
  tab = open_tab("/yachts/thalassa/check?step={step.name}")
  if step == :condition { tab.click("Genoa") }
  saved = tab.stored_file("yachts/thalassa")?.body else panic("she was saved")
  var visited = 0
  tab.press_in(css("[role=tab][aria-selected=true]"), "tab")
  while tab.count(css("[role=tabpanel]:focus-within")) == 1 {
    for key in ["down", "down", "end", "up", "tab"] {
      tab.press(key)
      is_unchanged = tab.stored_file("yachts/thalassa")?.body == saved
      expect is_unchanged
    }

    visited += 1
  }

  expect visited >= 8
  if Step.all.get(Int(step) + 1) is some(next) { expect tab.is_focused("Next: {next.label}") }
}
