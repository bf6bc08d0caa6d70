import test_tabs { css, open_tab }

with test_tabs

const screens: List<Text> = [
  "/",
  "/statements",
  "/yachts/thalassa/check",
  "/yachts/thalassa/check?step=lockers",
  "/yachts/thalassa/check?step=fuel",
  "/yachts/thalassa/check?step=signing",
  "/yachts/kalypso/check?step=signing",
  "/yachts/kalypso",
  "/yachts/kalypso?section=entries",
  "/yachts/kalypso?section=inventory",
  "/yachts/kalypso?section=prices",
  "/yachts/kalypso/statements/1",
]

test "a wrong address leads back to the quay" {
  tab = open_tab("/nowhere")
  expect tab.is_visible("There's no such page")
  tab.visit("/yachts/argo/check")
  expect tab.is_visible("There's no such yacht")
  tab.visit("/yachts/kalypso/statements/0")
  expect tab.is_visible("There's no such statement")
  tab.click("Back to the quay")
  expect tab.is_visible("On the quay")
}

test "every screen fits a phone" {
  set_time_limit(120s)
  tab = open_tab("/")
  tab.resize(360, 740)
  for address in screens {
    tab.visit(address)
    expect not tab.overflows_horizontally(css("html"))
  }
}

test "no screen breaks under random use" {
  set_time_limit(120s)
  open_tab(screens[each(0..screens.size)]).run_random_steps(25)
}
