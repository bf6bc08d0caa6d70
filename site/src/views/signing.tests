import test_tabs { css, open_tab, role }
import ./helpers {
  count_on_deck, figures, finish_check, grade_part, sign_back, sign_handback, skip_part,
  start_signing_out, toms_later_check,
}

with test_tabs

const dinghy = "Dinghy, On deck"

test "a return's review warns of each thing that stops its signing, until that's put right" {
  set_time_limit(120s)
  tab = open_tab("/")
  skip_part(tab, "meltemi", "Saloon", why: "Couldn't get at it")
  tab.click("I've seen the rest, and they're as before")
  tab.click("Next: Gear")
  tab.click("I've counted the rest, and they're as listed")
  tab.type(dinghy, "")
  tab.click("Review")
  warnings: List<Text> = [
    "1 check has no answer yet. Whatever isn't examined can't be charged for, unless money is held for a later check. Mark the rest as not examined",
    "Nothing can be signed until these have a count from 0 to 999: Dinghy (on deck). Go to the gear",
    "Saloon: couldn't get at it. But “Cabins and saloon” is counted, and gear could be in there. Before signing, change that answer under Condition, or give “Cabins and saloon” as not examined under Gear.",
  ]

  for done in 0..3 {
    expect tab.texts(css(".unfinished")) == warnings[done..]
    expect tab.is_disabled("Sign the handback")
    match done {
      0 => tab.click("Mark the rest as not examined")
      1 => count_on_deck(tab, "meltemi", "Dinghy", 0)
      else => grade_part(tab, "meltemi", "Saloon", "Sound")
    }

    tab.click("Review")
  }

  expect tab.count(css(".unfinished")) == 0
  sign_handback(tab)
  expect figures(tab) == ["€891.00", "€0.00", "€2,109.00"]
}

test "a departure's open form is refused for a later check, then a count, and then any change" {
  set_time_limit(120s)
  tab = open_tab("/")
  skip_part(tab, "meltemi", "Keel")
  sign_back(tab, "meltemi")
  finish_check(tab, "meltemi")
  start_signing_out(tab)
  lockers = open_tab("/yachts/meltemi/check?step=lockers")
  lockers.type(dinghy, "")
  later_check = open_tab(toms_later_check)
  later_check.click("Light")
  tab.click("Sign")
  expect tab.texts(role(:alert))
    == ["She can't be signed out until that later check is signed, or its answers are dropped."]
  later_check.click("Leave Keel for another visit")
  tab.click("Sign")
  expect tab.texts(role(:alert))
    == ["Every count has to be a whole number from 0 to 999 before anyone signs."]
  lockers.type(dinghy, "0")
  tab.click("Sign")
  expect tab.texts(role(:alert)) == ["The check has just changed. Read it again before signing."]
}
