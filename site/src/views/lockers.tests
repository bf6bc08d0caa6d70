import test_tabs { BrowserTab, css, open_blank_tab, open_tab, role }
import ./helpers { carry, choose, sign_departure, skip_the_rest }

with test_tabs

const count_the_rest = "I've counted the rest, and they're as listed"

// Meltemi's fenders cost 55 each, and are still worth 74% of that.
test "gear is missing only once every locker is open, and stops being so when it turns up" {
  tab = open_tab("/yachts/meltemi/check?step=lockers")
  tab.click("One fewer: Fenders, On deck")
  tab.click("One fewer: Fenders, On deck")
  expect tab.value("Fenders, On deck") == "4" and tab.count(css(".verdict")) == 0
  expect tab.texts(css(".counter.short small")) == ["6 expected"]
  expect tab.texts(css("[role=tab] .badge")) == ["0/19", "1/7", "0/1"]
  tab.click(count_the_rest)
  expect tab.texts(css(".verdict")) == ["Missing €81.40"]
  choose(tab, "Also found: Cabins and saloon", "Fenders")
  expect tab.texts(css(".verdict")) == ["Missing €40.70"]
  expect tab.texts("Also found: Cabins and saloon") == ["Also found here…"]
  tab.click("One more: Fenders, Cabins and saloon")
  expect tab.texts(css(".verdict")) == ["Found elsewhere"]
  expect tab.is_visible("6 at departure, 6 found now. Turned up: cabins and saloon (2).")
}

test "a jammed drawer excuses a winch handle, but not a dinghy" {
  tab = open_tab("/yachts/meltemi/check?step=lockers")
  tab.click("One fewer: Dinghy, On deck")
  tab.click("One fewer: Winch handles, Starboard cockpit locker")
  choose(tab, "Why Galley drawers couldn't be examined", "Locked or jammed")
  tab.click(count_the_rest)
  expect tab.texts(css(".note strong"))
    == ["Dinghy", "Winch handles", "Wine glasses", "Briki coffee pot"]
  expect tab.texts(css(".verdict"))
    == ["Missing €891.00", "Not examined", "Not examined", "Not examined"]
}

test "a count can be typed, and text that isn't one is kept but leaves the tally as it was" {
  tab = open_tab("/yachts/meltemi/check?step=lockers")
  tab.click(count_the_rest)
  expect tab.is_visible("Everything is where it was.")
  for typed in ["5", "-2", "lots"] {
    tab.type("Towels, Cabins and saloon", typed)
    tab.press("enter")
    expect tab.value("Towels, Cabins and saloon") == typed
    expect tab.has_text(css(".note"), "8 at departure, 5 found now.")
  }
}

test "a departure says what she's short of, and asks for a restock to be logged" {
  tab = open_tab("/yachts/kalypso/check?step=lockers")
  tab.click("On deck as listed")
  tab.click(count_the_rest)
  expect tab.texts(css(".note small")) == ["She leaves with 0 of 1."]
  tab.click("One more: Boathook, On deck")
  expect tab.texts(css(".note small"))
    == ["1 counted, but the log shows 0. Log a restock, or the crew will answer for only 0."]
}

test "a departure doesn't call gear short when its locker stayed shut" {
  tab = open_tab("/yachts/kalypso/check?step=lockers")
  choose(tab, "Why On deck couldn't be examined", "Ran out of time")
  tab.click(count_the_rest)
  expect tab.texts(css(".note small"))[0]
    == "0 of 6 could be seen, and the crew will answer for no more."
}

test "gear that the base takes ashore after the count isn't charged to the crew" {
  tab = open_tab("/yachts/kalypso/check?step=lockers")
  tab.click(count_the_rest)
  carry(tab, "kalypso", "Lifejackets", 4)
  tab.visit("/yachts/kalypso/check?step=lockers")
  expect tab.is_visible("8 counted, but the crew will answer for only the 4 that she carries.")
  skip_the_rest(tab, "kalypso")
  sign_departure(tab)
  tab.visit("/yachts/kalypso/check?step=lockers")
  tab.type("Lifejackets, Cabins and saloon", "4")
  tab.click(count_the_rest)
  expect tab.texts(css(".note strong")) == ["Boathook"]
  tab.click("One fewer: Lifejackets, Cabins and saloon")
  expect tab.has_text(
    css(".note"),
    "8 at departure, 3 found now. Her inventory lists only 4. 1 × €75.00",
  )
}

test "gear that a departure finds in another locker isn't listed at home as well" {
  tab = open_tab("/yachts/kalypso/check?step=lockers")
  choose(tab, "Also found: Port cockpit locker", "Outboard motor")
  tab.click(count_the_rest)
  expect tab.value("Outboard motor, On deck") == "0"
  expect tab.texts(css(".note strong")) == ["Boathook"]
}

test "a restock asks for its locker again, and keeps the other counts that were entered" {
  tab = open_tab("/yachts/kalypso/check?step=lockers")
  tab.click("One fewer: Dinghy, On deck")
  tab.click("Logbook and repairs")
  tab.click("Restock Boathook")
  tab.click("Log it")
  tab.visit("/yachts/kalypso/check?step=lockers")
  expect [tab.value("Dinghy, On deck"), tab.value("Boathook, On deck")] == ["0", "1"]
  expect tab.is_visible("On deck as listed")
  tab.click(count_the_rest)
  expect tab.texts(css(".note")) == ["Dinghy She leaves with 0 of 1."]
}

test "a locker that's marked as not examined, and then taken back, still has its counts" {
  tab = open_tab("/yachts/thalassa/check?step=lockers")
  choose(tab, "Why Anchor locker couldn't be examined", "Locked or jammed")
  expect not tab.is_visible("Fenders, Anchor locker")
  choose(tab, "Why Anchor locker couldn't be examined", "Check it after all")
  tab.click("Anchor locker as listed")
  expect tab.texts(css(".verdict")) == ["Missing €40.70", "Found elsewhere", "Already recorded"]
}

test "moving through what else was found records nothing, until an item is chosen" {
  tab = open_tab("/yachts/meltemi/check?step=lockers")
  tab.click("One fewer: Fenders, On deck")
  tab.click(count_the_rest)
  tab.press_in("Also found: Anchor locker", "down")
  tab.press("down")
  expect tab.texts(css(".verdict")) == ["Missing €40.70"]
  expect tab.count(css("#locker-anchor_locker .counter")) == 2
  tab.press("end")
  tab.press("enter")
  expect tab.value("Towels, Anchor locker") == "1"
  expect tab.count(css("#locker-anchor_locker .counter")) == 3
  expect tab.texts(css(".verdict")) == ["Missing €40.70"]
}

test "nor does typing a name's first letters, or leaving the list" {
  tab = open_tab("/yachts/meltemi/check?step=lockers")
  tab.press_in("Also found: Anchor locker", "t")
  tab.press(each("escape", "tab"))
  expect tab.count(css("#locker-anchor_locker .counter")) == 2
}

test "on a phone, a find takes two taps" {
  tab = open_blank_tab()
  tab.add_touch_screen()
  tab.resize(360, 740)
  tab.visit("/yachts/meltemi/check?step=lockers")
  tab.tap("Also found: Anchor locker")
  tab.tap(role(:option, "Towels"))
  expect tab.value("Towels, Anchor locker") == "1"
}
