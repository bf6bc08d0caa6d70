import test_tabs { BrowserTab, css, open_tab, role, wait }
import ./helpers {
  choose, finish_check, sign_back, sign_departure, skip_gauge, skip_part, start_signing_out,
  toms_later_check,
}

with test_tabs

fn check_all_but_the_keel(tab: BrowserTab) {
  tab.click("Keel")
  choose(tab, "Why Keel couldn't be examined", "No diver")
  tab.click("I've seen the rest, and they're as before")
  tab.click("Next: Gear")
  tab.click("I've counted the rest, and they're as listed")
  tab.click("Next: Fuel")
  tab.click("¾")
  tab.click("Next: Review")
}

test "a departure lists what the crew can't be charged for, and the return holds to it" {
  tab = open_tab("/yachts/kalypso/check")
  check_all_but_the_keel(tab)
  expect tab.texts(css("dd"))
    == ["Port quarter: moderate", "Boathook: 0 of 1", "Keel: no diver", "¾"]
  sign_departure(tab, deposit: "1500.50", checker: "Nikos")
  tab.click("Check Kalypso in")
  check_all_but_the_keel(tab)
  tab.click(css("[role=tab]:first-child"))
  tab.click("Keel")
  tab.click("Severe")
  tab.click("Review")
  expect tab.texts(css(".verdict"))
    == ["Not checked at departure", "Already recorded", "Already recorded"]
  expect tab.texts(css("dd")) == ["€0.00", "€0.00", "€1,500.50", "€1,500.50"]
  tab.click("Sign the handback")
  expect tab.value("Checker's name") == "Nikos"
}

test "she can't leave half checked, with no skipper, or with no deposit" {
  tab = open_tab("/yachts/kalypso/check?step=signing")
  expect tab.is_disabled("Sign her out")
  tab.click("Mark the rest as not examined")
  tab.click("Sign her out")
  tab.type("Checker's name", "Nikos")
  tab.click("Sign")
  expect tab.texts(role(:alert)) == ["Both the checker and the skipper have to be named."]
  tab.type("Skipper's name", "Sam Reyes")
  tab.type("Deposit in euros", "")
  tab.click("Sign")
  expect tab.texts(role(:alert)) == ["Enter the deposit that was paid."]
  tab.click("Cancel")
  tab.click("Quay")
  expect tab.is_visible("Go on checking Kalypso")
}

test "an answer that's changed in another tab stops the signing" {
  tab = open_tab("/yachts/kalypso/check")
  tab.click("Galley")
  tab.click("Moderate")
  check_all_but_the_keel(tab)
  start_signing_out(tab)
  other = open_tab("/yachts/kalypso/check")
  other.click("Galley")
  other.click("Sound")
  tab.click("Sign")
  expect tab.texts(role(:alert)) == ["The check has just changed. Read it again before signing."]
  tab.click("Cancel")
  sign_departure(tab)
  expect tab.is_visible("Check Kalypso in")
}

test "what the skipper signs has each reason for not examining something, and its note" {
  tab = open_tab("/yachts/kalypso/check")
  tab.click("Keel")
  tab.type("Note", "The last crew reported a grounding")
  tab.click("Keel")
  check_all_but_the_keel(tab)
  skip_gauge(tab, "kalypso")
  tab.click("Next: Review")
  expect tab.texts(css("dd"))[2..] == [
    "Keel: no diver, “The last crew reported a grounding”",
    "Fuel: gauge not working",
    "Not read",
  ]
}

const waiting = "A later check has answers that aren't signed. Sign them, or leave them for another visit, before she's signed out."

test "she can't leave while a later check is unsigned, even from a form that was already open" {
  set_time_limit(120s)
  tab = open_tab("/")
  skip_part(tab, "meltemi", "Keel")
  sign_back(tab, "meltemi")
  finish_check(tab, "meltemi")
  start_signing_out(tab)
  open_tab(toms_later_check).click("Moderate")
  tab.click("Sign")
  expect tab.texts(role(:alert))
    == ["She can't be signed out until that later check is signed, or its answers are dropped."]
  tab.click(css("dialog a", text: "Go to the later check"))
  expect tab.texts(css("[aria-pressed=true]")) == ["Moderate"]
  if each(false, true) {
    tab.click("Leave Keel for another visit")
  } else {
    wait(7 * 24h)
    tab.visit("/yachts/meltemi/check?step=signing")
    expect tab.is_visible(waiting) and tab.is_disabled("Sign her out")
    wait(24h)
  }

  tab.visit("/yachts/meltemi/check?step=signing")
  expect not tab.is_visible(waiting)
  sign_departure(tab)
  expect tab.is_visible("Check Meltemi in")
}
