import test_tabs { BrowserTab, css, open_tab, role }
import ./helpers {
  count_on_deck, finish_check, jam, log_repair, restock, sign_back, sign_out, take_off,
  toms_later_check,
}

with test_tabs

fn first_row(tab: BrowserTab) -> List<Text> {
  tab.texts(css("tbody td")).filter(it => not it.is_empty())[..6].list()
}

// Kalypso's gear is 20 months old, which leaves 73% of a fender.
test "the inventory shows what each piece is worth today" {
  tab = open_tab("/yachts/kalypso?section=inventory")
  expect first_row(tab) == ["Fenders", "On deck", "6 of 6", "1 Jul 2025", "€55.00", "€40.15"]
  tab.click("Edit Fenders")
  tab.type("How many", "8")
  tab.type("Euros each, new", "100")
  tab.click("Save")
  expect first_row(tab) == ["Fenders", "On deck", "8 of 8", "1 Jul 2025", "€100.00", "€73.00"]
}

test "new gear has to be described in full, and is then expected in its locker" {
  tab = open_tab("/yachts/kalypso?section=inventory")
  tab.click("Add gear")
  expect tab.has_text(css("dialog"), "These are logged as put aboard")
  tab.type("Name", "Paddleboard")
  tab.click("Save")
  expect tab.texts(role(:alert)) == ["Fill in every field."]
  tab.type("Euros each, new", "400")
  tab.type("Bought on", "2999-01-01")
  tab.click("Save")
  expect tab.texts(role(:alert)) == ["It can't have been bought in the future."]
  tab.type("Bought on", "2026-05-01")
  tab.type("Where it's kept", "Anchor locker")
  tab.click("Save")
  tab.visit("/yachts/kalypso/check?step=lockers")
  expect tab.value("Paddleboard, Anchor locker") == "1"
}

test "removing gear leaves the old statement and inspection as they were" {
  tab = open_tab("/")
  take_off(tab, "kalypso", "Boathook")
  expect not tab.is_visible("Edit Boathook") and tab.is_visible("Edit Dinghy")
  tab.click("Log")
  expect tab.is_visible("Boathook: 0 of 1")
  tab.click("Statement 1")
  expect tab.texts(css(".amount")) == ["€460.80 disputed", "€29.60", "€62.40"]
}

// Her mainsail is seven years into its eight, which leaves 30%.
test "a part's price sets all three grades, and a renewal restores its value" {
  tab = open_tab("/yachts/kalypso?section=prices")
  tab.type("Price of Mainsail", "1000")
  tab.press("enter")
  expect first_row(tab)[..5] == ["Mainsail", "1 Mar 2020", "€150.00", "€400.00", "30%"]
  log_repair(tab, "kalypso", "Mainsail", is_renewal: true)
  tab.click("Prices")
  expect first_row(tab)[..5] == ["Mainsail", "1 Mar 2027", "€150.00", "€400.00", "100%"]
}

test "the inventory and the prices are locked while she's on charter" {
  tab = open_tab("/yachts/meltemi?section=inventory")
  expect tab.is_disabled("Add gear") and tab.is_disabled("Edit Fenders")
  tab.click("Prices")
  expect tab.is_disabled("Price of Mainsail")
}

test "carrying more of something that's short doesn't clear the shortage" {
  tab = open_tab("/yachts/kalypso?section=inventory")
  tab.click("Edit Boathook")
  tab.type("How many", "2")
  expect tab.has_text(css("dialog"), "unless some are already short")
  tab.click("Save")
  tab.click("Condition")
  expect tab.is_visible("Boathook: 0 of 2")
}

// A checker couldn't tell the two lines apart, so a fender that had only moved would be missing.
test "two lines of gear can't have the same name" {
  tab = open_tab("/yachts/kalypso?section=inventory")
  tab.click(each("Add gear", "Edit Kedge anchor"))
  tab.type("Name", "fenders")
  tab.type("Euros each, new", "55")
  tab.click("Save")
  expect tab.texts(role(:alert)) == [
    "She already has gear of that name. Raise its number, or give this a name that sets it apart.",
  ]
}

// This leaves the form open. The gear is worth 73% of its 40.
fn add_in_place_of_boathook(name: Str, quantity: Int = 1) -> BrowserTab {
  tab = open_tab("/")
  take_off(tab, "kalypso", "Boathook")
  tab.click("Add gear")
  tab.type("Name", name)
  tab.type("How many", "{quantity}")
  tab.type("Euros each, new", "40")
  tab.type("Bought on", "2025-07-01")
  tab
}

// Claire Dubois has paid for Kalypso's boathook.
test "short gear that's taken off and added again isn't charged again, until it's restocked" {
  is_restocked = each(false, true)
  tab = add_in_place_of_boathook("boathook")
  tab.click("Save")
  if is_restocked { restock(tab, "kalypso", "boathook") }
  count_on_deck(tab, "kalypso", "boathook", 1)
  sign_out(tab, "kalypso")
  count_on_deck(tab, "kalypso", "boathook", 0)
  finish_check(tab, "kalypso")
  expect tab.texts(css(".amount")) == if is_restocked { ["€29.20"] } else { [] }
}

test "the form says whether gear comes back short, and the log agrees" {
  (name, quantity, aboard) =
    each(("boathook", 1, "0 of 1"), (" BOATHOOK ", 2, "0 of 2"), ("Deck brush", 1, "1 of 1"))
  is_new = name == "Deck brush"
  tab = add_in_place_of_boathook(name, quantity: quantity)
  expect tab.texts(css("dialog [role=status]")) == [
    if is_new {
      "These are logged as put aboard, so a crew can be charged for them."
    } else {
      "This was short when it was taken off, so it comes back with 0 aboard. Nothing is logged as put aboard, and it stays short until a restock is logged."
    },
  ]

  tab.click("Save")
  expect tab.texts(css("tbody tr", showing: name.trim()))
    == ["{name.trim()} On deck {aboard} 1 Jul 2025 €40.00 €29.20"]
  tab.click("Log")
  expect tab.texts(css(".entries strong"))[0]
    == if is_new { "Deck brush: 1 put aboard" } else { "Handed back by Claire Dubois" }
}

test "gear that a later check may find missing comes back as it was, and the form says so" {
  tab = open_tab("/")
  jam(tab, "meltemi", "Anchor locker")
  sign_back(tab, "meltemi")
  take_off(tab, "meltemi", "Kedge anchor")
  tab.click("Add gear")
  tab.type("Name", "Kedge anchor")
  tab.type("Euros each, new", "240")
  expect tab.texts(css("dialog [role=status]")) == [
    "Some of this wasn't found at her return, and a later check is still open. So it comes back as it was, and nothing is logged as put aboard.",
  ]

  tab.click("Save")
  tab.visit(toms_later_check)
  tab.click("One fewer: Kedge anchor, Anchor locker")
  tab.click("Sign the check")
  tab.click("Logbook and repairs")
  expect tab.texts(css(".job > strong"))[1..] == ["Kedge anchor: 0 of 1"]
}
