import test_tabs { BrowserTab, css, open_tab, role }
import ./helpers {
  figures, finish_check, hold, jam, sign_later_check, sign_handback, sign_out, skip_part,
  toms_review,
}

with test_tabs

const lifejackets = "Lifejackets, Cabins and saloon"

// This ends at the review.
fn two_lifejackets_short() -> BrowserTab {
  tab = open_tab("/yachts/meltemi/check?step=lockers")
  tab.type(lifejackets, "6")
  skip_part(tab, "meltemi", "Fore cabin", why: "Locked or jammed")
  finish_check(tab, "meltemi")
  tab
}

test "the cabins can't be signed as counted while one is locked, and a later check decides them" {
  tab = two_lifejackets_short()
  expect tab.is_disabled("Sign the handback")
  expect tab.texts(css(".shut-cabins")) == [
    "Fore cabin: locked or jammed. But “Cabins and saloon” is counted, and gear could be in there. Before signing, change that answer under Condition, or give “Cabins and saloon” as not examined under Gear.",
  ]
  jam(tab, "meltemi", "Cabins and saloon")
  tab.visit(toms_review)
  expect tab.count(css(".shut-cabins")) == 0
  hold(tab, "Lifejackets")
  sign_handback(tab)
  expect figures(tab) == ["€0.00", "€522.00", "€2,478.00"]
  tab.click("Make a later check")
  tab.type(lifejackets, "6")
  sign_later_check(tab)
  expect figures(tab) == ["€0.00", "€130.50", "€2,869.50"]
  expect tab.texts(css(".charges .amount")) == ["€130.50 disputed"]
}

test "they can once that cabin is graded, or there was only no time for it" {
  tab = two_lifejackets_short()
  if each(false, true) {
    skip_part(tab, "meltemi", "Fore cabin", why: "Ran out of time")
  } else {
    for step in ["Condition 19/19", "Fore cabin", "Sound"] { tab.click(step) }
  }

  tab.visit(toms_review)
  sign_handback(tab)
  expect figures(tab) == ["€130.50", "€0.00", "€2,869.50"]
}

test "a cabin that's shut in another tab stops the signing" {
  tab = open_tab("/")
  finish_check(tab, "meltemi")
  tab.click("Sign the handback")
  tab.type("Checker's name", "Eleni")
  skip_part(open_tab("/"), "meltemi", "Saloon", why: "Couldn't get at it")
  tab.click("Sign")
  expect tab.texts(role(:alert))
    == ["“Cabins and saloon” can't be signed as counted while one of them couldn't be opened."]
}

test "a departure can be signed with a cabin locked" {
  tab = open_tab("/")
  skip_part(tab, "kalypso", "Aft cabins", why: "Locked or jammed")
  sign_out(tab, "kalypso")
  expect tab.is_visible("Check Kalypso in")
}
