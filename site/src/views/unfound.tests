import test_tabs { BrowserTab, css, open_tab, role, wait }
import ./helpers {
  carry, count_on_deck, figures, finish_check, hold, jam, restock, sign_back, sign_later_check,
  sign_handback, sign_out, take_off, toms_later_check, toms_statement,
}

with test_tabs

const lockers = "/yachts/meltemi/check?step=lockers"
const kedge = "Kedge anchor, Anchor locker"

fn back_with_no_dinghy() -> BrowserTab {
  tab = open_tab("/")
  count_on_deck(tab, "meltemi", "Dinghy", 0)
  jam(tab, "meltemi", "Anchor locker")
  sign_back(tab, "meltemi")
  tab
}

fn back_with_two_lockers_jammed() -> BrowserTab {
  tab = open_tab("/")
  for locker in ["Anchor locker", "Port cockpit locker"] { jam(tab, "meltemi", locker) }
  sign_back(tab, "meltemi")
  tab
}

fn miss_the_kedge(tab: BrowserTab) {
  tab.visit(toms_later_check)
  tab.click("One fewer: {kedge}")
  sign_later_check(tab)
}

fn find_the_kedge(tab: BrowserTab) {
  tab.visit(toms_later_check)
  tab.click("One more: Kedge anchor, Port cockpit locker")
  sign_later_check(tab)
}

test "a dinghy that the return didn't find isn't listed, and is paid for only if it's counted" {
  set_time_limit(120s)
  tab = back_with_no_dinghy()
  expect figures(tab) == ["€0.00", "€0.00", "€3,000.00"]
  tab.visit(lockers)
  expect [tab.value("Dinghy, On deck"), tab.value(kedge)] == ["0", "1"]
  is_counted = each(false, true)
  if is_counted { count_on_deck(tab, "meltemi", "Dinghy", 1) }
  sign_out(tab, "meltemi")
  count_on_deck(tab, "meltemi", "Dinghy", 0)
  sign_back(tab, "meltemi")
  expect figures(tab)
    == if is_counted { ["€880.00", "€0.00", "€2,120.00"] } else { ["€0.00", "€0.00", "€3,000.00"] }
}

test "nor is a kedge that a later check didn't find, until another check finds it" {
  set_time_limit(120s)
  tab = back_with_two_lockers_jammed()
  miss_the_kedge(tab)
  is_found = each(false, true)
  if is_found { find_the_kedge(tab) }
  tab.visit(lockers)
  expect tab.value(kedge) == if is_found { "1" } else { "0" }
  expect tab.value("Mooring lines, Port cockpit locker") == "4"
  sign_out(tab, "meltemi")
  tab.visit(lockers)
  tab.type(kedge, "0")
  tab.press("enter")
  sign_back(tab, "meltemi")
  expect figures(tab)
    == if is_found { ["€218.40", "€0.00", "€2,781.60"] } else { ["€0.00", "€0.00", "€3,000.00"] }
}

test "a half-done departure counts a locker again when a later check changes what's listed in it" {
  tab = back_with_two_lockers_jammed()
  for is_found in [false, true] {
    tab.visit(lockers)
    tab.click("I've counted the rest, and they're as listed")
    if is_found { find_the_kedge(tab) } else { miss_the_kedge(tab) }
    tab.visit(lockers)
    expect tab.value(kedge) == if is_found { "1" } else { "0" }
    expect tab.texts(css("[role=tab] .badge"))[1] == "6/7"
  }
}

test "but a count that it made by hand stands, if that's no higher" {
  tab = back_with_two_lockers_jammed()
  lines = "Mooring lines, Port cockpit locker"
  tab.visit(lockers)
  counted = each("1", "3")
  tab.type(lines, counted)
  tab.press("enter")
  tab.visit(toms_later_check)
  tab.click("One fewer: {lines}")
  sign_later_check(tab)
  tab.visit(lockers)
  expect tab.value(lines) == counted and tab.texts(css("[role=tab] .badge"))[1] == "1/7"
}

test "unfound gear that's taken off and added again is still unfound, even after the seven days" {
  set_time_limit(120s)
  back_with_no_dinghy().close()
  wait(8 * 24h)
  tab = open_tab("/")
  take_off(tab, "meltemi", "Dinghy")
  tab.click("Add gear")
  tab.type("Name", "Dinghy")
  tab.type("Euros each, new", "1100")
  expect tab.texts(css("dialog [role=status]")) == [
    "Some of this wasn't found when it was last looked for. So it comes back as it was, and nothing is logged as put aboard.",
  ]

  tab.click("Save")
  tab.visit(lockers)
  expect tab.value("Dinghy, On deck") == "0"
}

const notice = "Such gear isn't listed as aboard. If you count it, this crew answers for it."

fn newest_entry(tab: BrowserTab) -> List<Text> {
  tab.visit("/yachts/meltemi?section=entries")
  tab.texts(css(".entries > li:first-child dd"))
}

test "her log and her departure say that the dinghy wasn't found" {
  tab = back_with_no_dinghy()
  expect newest_entry(tab)[2..4] == ["Dinghy: 1 wasn't found", "Anchor locker: locked or jammed"]
  tab.click("Inventory")
  expect tab.has_text(css("tbody tr", showing: "Dinghy"), "0 of 1")
  is_jammed = each(false, true)
  if is_jammed { jam(tab, "meltemi", "Anchor locker") }
  finish_check(tab, "meltemi")
  expect tab.texts(css("dd"))[2]
    == if is_jammed { "Dinghy: 1 wasn't found" } else { "Dinghy: 0 of 1" }
  tab.visit(lockers)
  expect tab.texts(css(".unfound")) == ["Dinghy: 1 wasn't found. {notice}"]
  expect tab.texts(css(".note strong"))[0] == "Dinghy"
}

test "a later check's entry says so too, and goes on saying it once the kedge has turned up" {
  tab = back_with_two_lockers_jammed()
  expect newest_entry(tab)[2] == "None"
  miss_the_kedge(tab)
  missed: List<Text> = ["Kedge anchor: 0", "Long shore line: 1", "Kedge anchor: 1 wasn't found"]
  expect newest_entry(tab) == missed
  tab.visit(lockers)
  expect tab.texts(css(".unfound")) == ["Kedge anchor: 1 wasn't found. {notice}"]
  find_the_kedge(tab)
  expect newest_entry(tab) == ["Mooring lines: 4", "Shore power cable: 1", "Kedge anchor: 1"]
  expect tab.texts(css(".entries > li:nth-child(2) dd")) == missed
  tab.visit(lockers)
  expect tab.count(css(".unfound")) == 0
}

test "unfound gear is there to put right, and is listed again as it's restocked" {
  tab = open_tab("/")
  count_on_deck(tab, "meltemi", "Fenders", 4)
  jam(tab, "meltemi", "Anchor locker")
  sign_back(tab, "meltemi")
  tab.click("Logbook and repairs")
  expect tab.texts(css(".job > strong"))[1..] == ["Fenders: 4 of 6"]
  expect tab.has_text(css(".job > small"), "2 weren't found")
  (added, listed, notices) = each(("1", "5", 1), ("2", "6", 0))
  restock(tab, "meltemi", "Fenders", count: added)
  tab.visit(lockers)
  expect tab.value("Fenders, On deck") == listed and tab.count(css(".unfound")) == notices
}

// Her fenders are worth 73% of 55 as she leaves again.
test "carrying fewer takes the notice away, but carrying more again doesn't make up what's unfound" {
  set_time_limit(120s)
  tab = open_tab("/")
  count_on_deck(tab, "meltemi", "Fenders", 4)
  jam(tab, "meltemi", "Anchor locker")
  sign_back(tab, "meltemi")
  for quantity in [4, 8] {
    carry(tab, "meltemi", "Fenders", quantity)
    expect tab.has_text(css("tbody tr", showing: "Fenders"), "4 of {quantity}")
    tab.click("Log")
    expect tab.texts(css(".entries strong"))[0] == "Handed back by Tom Okafor"
    tab.visit(lockers)
    expect tab.texts(css(".unfound"))
      == if quantity == 4 { [] } else { ["Fenders: 2 weren't found. {notice}"] }
  }

  restock(tab, "meltemi", "Fenders", count: "")
  expect tab.texts(role(:alert)) == ["Enter how many were put aboard."]
  restock(tab, "meltemi", "Fenders", count: "4")
  tab.click("Inventory")
  expect tab.has_text(css("tbody tr", showing: "Fenders"), "8 of 8")
  sign_out(tab, "meltemi")
  count_on_deck(tab, "meltemi", "Fenders", 7)
  sign_back(tab, "meltemi")
  expect figures(tab) == ["€40.15", "€0.00", "€2,959.85"]
}

test "a restock before a later check neither clears that crew, nor lets off the next" {
  set_time_limit(120s)
  tab = open_tab("/")
  count_on_deck(tab, "meltemi", "Dinghy", 0)
  jam(tab, "meltemi", "Anchor locker")
  finish_check(tab, "meltemi")
  hold(tab, "Dinghy", amount: "891")
  sign_handback(tab)
  restock(tab, "meltemi", "Dinghy", count: "1")
  tab.visit(toms_later_check)
  tab.click("Anchor locker as listed")
  sign_later_check(tab)
  toms_figures: List<Text> = ["€0.00", "€891.00", "€2,109.00"]
  expect figures(tab) == toms_figures and tab.texts(css(".amount")) == ["€891.00 disputed"]
  tab.visit(lockers)
  expect tab.value("Dinghy, On deck") == "1"
  sign_out(tab, "meltemi")
  count_on_deck(tab, "meltemi", "Dinghy", 0)
  sign_back(tab, "meltemi")
  expect figures(tab) == ["€880.00", "€0.00", "€2,120.00"]
  tab.visit(toms_statement)
  expect figures(tab) == toms_figures
}
