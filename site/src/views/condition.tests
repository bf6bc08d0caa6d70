import test_tabs { css, open_tab }
import ./helpers { choose }

with test_tabs

// Meltemi is 29 whole months old as she leaves, which leaves 90% of her hull.
test "grading a part shows the verdict and the sum, on the list and on the drawing" {
  tab = open_tab("/")
  tab.click("Check Meltemi in")
  tab.click(css(".blueprint [data-part=port_bow]"))
  tab.click("Moderate")
  expect tab.texts(css(".verdict")) == ["New damage €576.00"]
  expect tab.texts(css(".why"))
    == ["Sound at departure, now moderate damage. €640.00 × 90% at 2 years 5 months old."]
  expect tab.attribute(css(".blueprint [data-tone=charged]"), "data-part") == "port_bow"
  tab.click("Wear")
  expect tab.texts(css(".verdict")) == ["Ordinary wear"]
  expect tab.count(css(".blueprint [data-tone=charged]")) == 0
}

test "as before keeps old damage on the sheet, and free" {
  tab = open_tab("/yachts/meltemi/check")
  tab.click("Bow and anchor as before")
  expect tab.texts(css(".verdict")) == ["Already recorded"]
  tab.click("I've seen the rest, and they're as before")
  expect tab.count(css(".verdict", text: "In order")) == 18
}

test "a part can be marked as not examined, and that can be taken back" {
  tab = open_tab("/yachts/meltemi/check")
  tab.click("Keel")
  choose(tab, "Why Keel couldn't be examined", "No diver")
  expect tab.texts(css(".verdict")) == ["Not examined"]
  choose(tab, "Why Keel couldn't be examined", "Check it after all")
  expect tab.count(css(".verdict")) == 0 and tab.is_visible("Keel as before")
}

test "a half-done sheet outlasts a reload, and a note stays with its own part" {
  tab = open_tab("/yachts/meltemi/check")
  tab.click("Galley")
  tab.click("Light")
  tab.type("Note", "Burn on the worktop")
  tab.reload()
  tab.click("Heads")
  expect tab.value("Note") == ""
  tab.click("Galley")
  expect tab.value("Note") == "Burn on the worktop"
  expect tab.attribute("Light", "aria-pressed") == "true"
}

test "a part's history shows its damage and its repair" {
  tab = open_tab("/yachts/thalassa/check")
  tab.click("Port bow")
  expect tab.texts(css(".trail strong")) == ["Sound", "Moderate", "Repaired", "Sound", "Sound"]
}

test "a departure that overlooks old damage is told that it still stands" {
  tab = open_tab("/yachts/kalypso/check")
  tab.click("Port quarter")
  tab.click("Sound")
  expect tab.has_text(css(".why"), "the old damage stands")
  tab.click("Moderate")
  expect tab.count(css(".why")) == 0
}

test "a departure is told that a note doesn't stand in for a grade" {
  tab = open_tab("/yachts/kalypso/check")
  tab.click("Galley")
  tab.click("Sound")
  tab.type("Note", "Burn on the worktop")
  expect tab.has_text(css(".why"), "If this is damage, grade it so.")
  tab.click("Light")
  expect tab.count(css(".why")) == 0
}

test "each row says how the part stood before" {
  tab = open_tab("/yachts/thalassa/check")
  rows = [css("#row-mainsail small"), css("#row-keel small"), css("#row-transom small")]
  expect rows.flat_map(row => tab.texts(row))
    == ["Sound before", "Not checked at departure", "Light damage on record"]
}
