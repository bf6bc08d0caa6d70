import test_tabs { BrowserTab, css, open_tab, wait }
import ./helpers { count_on_deck, figures, finish_check, jam, sign_check, sign_handback, sign_out }

with test_tabs

const lockers = "/yachts/meltemi/check?step=lockers"
const later_check = "/yachts/meltemi/statements/2/check"
const kedge = "Kedge anchor, Anchor locker"

fn hand_back(tab: BrowserTab) {
  finish_check(tab, "meltemi")
  sign_handback(tab)
}

fn back_with_no_dinghy() -> BrowserTab {
  tab = open_tab("/")
  count_on_deck(tab, "meltemi", "Dinghy", 0)
  jam(tab, "meltemi", "Anchor locker")
  hand_back(tab)
  tab
}

fn back_with_two_lockers_jammed() -> BrowserTab {
  tab = open_tab("/")
  for locker in ["Anchor locker", "Port cockpit locker"] { jam(tab, "meltemi", locker) }
  hand_back(tab)
  tab
}

fn miss_the_kedge(tab: BrowserTab) {
  tab.visit(later_check)
  tab.click("One fewer: {kedge}")
  sign_check(tab)
}

fn find_the_kedge(tab: BrowserTab) {
  tab.visit(later_check)
  tab.click("One more: Kedge anchor, Port cockpit locker")
  sign_check(tab)
}

test "a dinghy that the return didn't find isn't listed, and is paid for only if it's counted" {
  tab = back_with_no_dinghy()
  expect figures(tab) == ["€0.00", "€0.00", "€3,000.00"]
  tab.visit(lockers)
  expect [tab.value("Dinghy, On deck"), tab.value(kedge)] == ["0", "1"]
  is_counted = each(false, true)
  if is_counted { count_on_deck(tab, "meltemi", "Dinghy", 1) }
  sign_out(tab, "meltemi")
  count_on_deck(tab, "meltemi", "Dinghy", 0)
  hand_back(tab)
  expect figures(tab)
    == if is_counted { ["€880.00", "€0.00", "€2,120.00"] } else { ["€0.00", "€0.00", "€3,000.00"] }
}

test "nor is a kedge that a later check didn't find, until another check finds it" {
  tab = back_with_two_lockers_jammed()
  miss_the_kedge(tab)
  is_found = each(false, true)
  if is_found { find_the_kedge(tab) }
  tab.visit(lockers)
  expect tab.value(kedge) == if is_found { "1" } else { "0" }
  expect tab.value("Mooring lines, Port cockpit locker") == "4"
  sign_out(tab, "meltemi")
  tab.visit(lockers)
  tab.type(kedge, "0")
  tab.press("enter")
  hand_back(tab)
  expect figures(tab)
    == if is_found { ["€218.40", "€0.00", "€2,781.60"] } else { ["€0.00", "€0.00", "€3,000.00"] }
}

test "a half-done departure counts a locker again when a later check changes what's listed in it" {
  tab = back_with_two_lockers_jammed()
  for is_found in [false, true] {
    tab.visit(lockers)
    tab.click("I've counted the rest, and they're as listed")
    if is_found { find_the_kedge(tab) } else { miss_the_kedge(tab) }
    tab.visit(lockers)
    expect tab.value(kedge) == if is_found { "1" } else { "0" }
    expect tab.texts(css("[role=tab] .badge"))[1] == "6/7"
  }
}

test "but a count that it made by hand stands, if that's no higher" {
  tab = back_with_two_lockers_jammed()
  lines = "Mooring lines, Port cockpit locker"
  tab.visit(lockers)
  counted = each("1", "3")
  tab.type(lines, counted)
  tab.press("enter")
  tab.visit(later_check)
  tab.click("One fewer: {lines}")
  sign_check(tab)
  tab.visit(lockers)
  expect tab.value(lines) == counted and tab.texts(css("[role=tab] .badge"))[1] == "1/7"
}

test "unfound gear that's taken off and added again is still unfound, even after the seven days" {
  back_with_no_dinghy().close()
  wait(8 * 24h)
  tab = open_tab("/yachts/meltemi?section=inventory")
  for step in ["Edit Dinghy", "Take it off the inventory", "Remove", "Add gear"] { tab.click(step) }
  tab.type("Name", "Dinghy")
  tab.type("Euros each, new", "1100")
  expect tab.texts(css("dialog [role=status]")) == [
    "Some of this wasn't found when it was last looked for. So it comes back as it was, and nothing is logged as put aboard.",
  ]

  tab.click("Save")
  tab.visit(lockers)
  expect tab.value("Dinghy, On deck") == "0"
}
