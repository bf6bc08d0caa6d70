import test_tabs { css, open_tab }
import ./views/helpers { figures, hold, sign_handback }

with test_tabs

const screens: List<Text> = [
  "/",
  "/statements",
  "/yachts/thalassa/check",
  "/yachts/thalassa/check?step=lockers",
  "/yachts/thalassa/check?step=fuel",
  "/yachts/thalassa/check?step=signing",
  "/yachts/kalypso/check?step=signing",
  "/yachts/kalypso",
  "/yachts/kalypso?section=entries",
  "/yachts/kalypso?section=inventory",
  "/yachts/kalypso?section=prices",
  "/yachts/kalypso/statements/1",
]

test "a wrong address leads back to the quay" {
  tab = open_tab("/nowhere")
  expect tab.is_visible("There's no such page")
  tab.visit("/yachts/argo/check")
  expect tab.is_visible("There's no such yacht")
  tab.visit("/yachts/kalypso/statements/0")
  expect tab.is_visible("There's no such statement")
  tab.click("Back to the quay")
  expect tab.is_visible("On the quay")
}

test "README.md's first handback runs as it's shown there" {
  tab = open_tab("/")
  tab.click("Go on checking Thalassa")
  tab.click("I've seen the rest, and they're as before")
  tab.click("Review")
  expect tab.texts(css(".amount")) == ["€275.00", "€196.80", "€40.70", "€48.75"]
  expect figures(tab) == ["€561.25", "€0.00", "€1,938.75"]
  tab.click("Object to Genoa")
  expect figures(tab) == ["€286.25", "€275.00", "€1,938.75"]
  hold(tab, "Rudder and propeller", amount: "500")
  expect figures(tab) == ["€286.25", "€775.00", "€1,438.75"]
  sign_handback(tab)
  expect figures(tab) == ["€286.25", "€775.00", "€1,438.75"]
  for step in ["Make a later check", "Light", "Sign the check"] { tab.click(step) }
  expect tab.texts(css(".amount")).last() == "€319.80 disputed"
  expect figures(tab) == ["€286.25", "€594.80", "€1,618.95"]
  tab.click("Quay")
  expect tab.is_visible("Check Thalassa out")
}

test "every screen fits a phone" {
  set_time_limit(120s)
  tab = open_tab("/")
  tab.resize(360, 740)
  for address in screens {
    tab.visit(address)
    expect not tab.overflows_horizontally(css("html"))
  }
}

test "no screen breaks under random use" {
  set_time_limit(120s)
  open_tab(screens[each(0..screens.size)]).run_random_steps(25)
}
