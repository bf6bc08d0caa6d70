import test_tabs { css, open_tab, role }
import ./helpers { sign_out, take_off }

with test_tabs

test "a repair and a restock clear the list, and go into the log" {
  tab = open_tab("/")
  tab.click("Kalypso's logbook")
  expect tab.texts(css(".job > strong")) == ["Port quarter: moderate damage", "Boathook: 0 of 1"]
  tab.click("Repair Port quarter")
  tab.type("What was done", "New gelcoat")
  tab.click("Log it")
  tab.click("Restock Boathook")
  tab.click("Log it")
  expect tab.is_visible("Her log shows no damage, and no gear short.")
  expect tab.count(css(".blueprint [data-tone=noted]")) == 0
  tab.click("Log")
  expect tab.texts(css(".entries strong")) == [
    "Boathook: 1 put aboard",
    "Port quarter repaired",
    "Handed back by Claire Dubois",
    "Signed out to Claire Dubois",
  ]
}

test "the log shows each inspection as it was signed, and leads to its statement" {
  tab = open_tab("/yachts/thalassa?section=entries")
  expect tab.texts(css(".entries > li:first-child dd"))
    == ["Genoa: light", "Saloon: wear", "Wine glasses: 6 of 8", "Keel: no diver", "Full"]
  tab.click("Statement 2")
  expect tab.texts(css(".charges strong")) == ["Genoa", "Wine glasses"]
}

test "nothing can be logged while she's on charter" {
  tab = open_tab("/yachts/thalassa")
  expect tab.is_disabled("Repair Transom") and tab.is_disabled("Restock Wine glasses")
  expect tab.is_disabled("Log other work")
}

test "a repair is refused if she's signed out while its form is open" {
  tab = open_tab("/yachts/kalypso")
  tab.click("Repair Port quarter")
  sign_out(open_tab("/"), "kalypso")
  tab.click("Log it")
  expect tab.texts(role(:alert))
    == ["She's on charter. That has to wait until her return is signed."]
}

test "a restock is refused if that gear is taken off while its form is open" {
  tab = open_tab("/yachts/kalypso")
  tab.click("Restock Boathook")
  other = open_tab("/")
  take_off(other, "kalypso", "Boathook")
  tab.click("Log it")
  expect tab.texts(role(:alert)) == ["That's no longer on the inventory."]
  other.click("Log")
  expect other.texts(css(".entries strong"))
    == ["Handed back by Claire Dubois", "Signed out to Claire Dubois"]
}
