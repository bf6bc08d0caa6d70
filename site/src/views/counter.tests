import json
import test_tabs { BrowserTab, css, open_tab, role }
import ../rules/log { Entry }
import ../rules/yacht { Yacht }
import ./helpers {
  choose, count_on_deck, figures, finish_check, hold, jam, sign_later_check, sign_departure,
  sign_handback, take_off, toms_statement,
}

with test_tabs

const kedge = "Kedge anchor, Anchor locker"
const dinghy = "Dinghy, On deck"
const advice = "Enter a whole number from 0 to 999."

fn checking_anchor_locker() -> BrowserTab {
  tab = open_tab("/")
  jam(tab, "meltemi", "Anchor locker")
  finish_check(tab, "meltemi")
  hold(tab, "Kedge anchor")
  sign_handback(tab)
  tab.click("Make a later check")
  tab.click("Anchor locker as listed")
  tab
}

// Every other check has its answer. This ends at the lockers.
fn with_lockers_as_listed(id: Str) -> BrowserTab {
  tab = open_tab("/")
  finish_check(tab, id)
  tab.visit("/yachts/{id}/check?step=lockers")
  tab
}

test "a later check isn't signed on a count that's been rubbed out or mistyped" {
  tab = checking_anchor_locker()
  for typed in ["", "o", "1000"] {
    tab.type(kedge, typed)
    sign_later_check(tab)
    expect tab.is_visible("Sign the check") and tab.value(kedge) == typed
    expect tab.is_visible("Needs a count")
    expect tab.texts(role(:alert))
      == [advice, "Every count has to be a whole number from 0 to 999 before you sign."]
    expect figures(open_tab(toms_statement)) == ["€0.00", "€218.40", "€2,781.60"]
  }

  tab.type(kedge, "0")
  expect tab.is_visible("Counted") and not tab.is_visible("Needs a count")
  sign_later_check(tab)
  expect figures(tab) == ["€0.00", "€218.40", "€2,781.60"]
  expect tab.texts(css(".amount")) == ["€218.40 disputed"]
}

test "a count is kept through a reload, though its field was never left" {
  tab = with_lockers_as_listed("meltemi")
  tab.type(dinghy, "0")
  tab.reload()
  expect tab.value(dinghy) == "0"
  tab.click("Review")
  sign_handback(tab)
  expect figures(tab) == ["€891.00", "€0.00", "€2,109.00"]
}

test "neither a return nor a departure is signed while a count is empty" {
  (id, sign) = each(("meltemi", "Sign the handback"), ("kalypso", "Sign her out"))
  tab = with_lockers_as_listed(id)
  tab.type(dinghy, "")
  tab.press("tab")
  expect tab.value(dinghy) == "" and tab.texts(role(:alert)) == [advice]
  expect tab.texts(css("[role=tab] .badge"))[1] == "6/7"
  expect tab.texts(css("#locker-on_deck .badge")) == ["Needs a count"]
  expect tab.texts(css(".tally p")) == ["A count is still to be put right."]
  tab.click("Review")
  expect tab.is_disabled(sign)
  expect tab.texts(css(".miscounted span"))
    == ["Nothing can be signed until these have a count from 0 to 999: Dinghy (on deck)."]
  tab.click("Go to the gear")
  tab.type(dinghy, "1")
  expect tab.count(role(:alert)) == 0
  tab.click("Review")
  expect not tab.is_disabled(sign) and tab.count(css(".miscounted")) == 0
}

test "nor from a form that was already open, when another tab empties one" {
  (id, sign) = each(("meltemi", "Sign the handback"), ("kalypso", "Sign her out"))
  tab = with_lockers_as_listed(id)
  tab.click("Review")
  tab.click(sign)
  open_tab("/yachts/{id}/check?step=lockers").type(dinghy, "")
  tab.click("Sign")
  expect tab.texts(role(:alert))
    == ["Every count has to be a whole number from 0 to 999 before anyone signs."]
}

test "an empty count starts again from none" {
  tab = with_lockers_as_listed("meltemi")
  tab.type("Fenders, On deck", "")
  expect tab.is_disabled("One fewer: Fenders, On deck")
  tab.click("One more: Fenders, On deck")
  expect tab.value("Fenders, On deck") == "1" and tab.count(role(:alert)) == 0
}

test "it doesn't matter in a locker that isn't examined, and is still empty if that's taken back" {
  tab = with_lockers_as_listed("meltemi")
  tab.type(dinghy, "")
  jam(tab, "meltemi", "On deck")
  expect tab.texts(css("[role=tab] .badge"))[1] == "7/7"
  choose(tab, "Why On deck couldn't be examined", "Check it after all")
  tab.click("On deck as listed")
  expect tab.value(dinghy) == "" and tab.texts(css("[role=tab] .badge"))[1] == "6/7"
}

test "nor for gear that's then taken off the inventory" {
  tab = with_lockers_as_listed("kalypso")
  tab.type(dinghy, "")
  take_off(tab, "kalypso", "Dinghy")
  tab.visit("/yachts/kalypso/check?step=signing")
  expect not tab.is_disabled("Sign her out")
}

test "a locker that's left for another visit starts afresh" {
  tab = checking_anchor_locker()
  tab.type(kedge, "o")
  tab.click("Leave Anchor locker for another visit")
  expect tab.value(kedge) == "1" and tab.is_visible("Anchor locker as listed")
}

test "a hold doesn't shrink for a number that was only on the way to a count" {
  tab = open_tab("/")
  count_on_deck(tab, "meltemi", "Fenders", 5)
  jam(tab, "meltemi", "Anchor locker")
  finish_check(tab, "meltemi")
  hold(tab, "Fenders")
  tab.visit("/yachts/meltemi/check?step=lockers")
  for typed in ["54", "54o"] { tab.type("Fenders, On deck", typed) }
  tab.press("tab")
  count_on_deck(tab, "meltemi", "Fenders", 4)
  tab.click("Review")
  expect tab.texts(css(".holds .amount")) == ["€40.70 hold"]
}

type Form = departure | handback | later_check
type Ending = stay | leave | reload

fn last_entry(tab: BrowserTab, id: Str) -> Entry {
  stored = tab.stored_file("yachts/{id}") else panic("she was saved")
  json.decode<Yacht>(stored.body).log.last() else panic("she has been out")
}

fn try_to_sign(tab: BrowserTab, form: Form) {
  if form == :later_check { return sign_later_check(tab) }
  tab.click("Review")
  button = if form == :departure { "Sign her out" } else { "Sign the handback" }
  if tab.is_disabled(button) { return }
  if form == :departure { sign_departure(tab) } else { sign_handback(tab) }
}

test "what's signed is the count that was last typed, and if that's no count, nothing is" {
  set_time_limit(120s)
  (form, ending, typed) = (each(Form.all), each(Ending.all), each("", "o", "1000", "02"))
  id = if form == :departure { "kalypso" } else { "meltemi" }
  tab = if form == :later_check { checking_anchor_locker() } else { with_lockers_as_listed(id) }
  before = last_entry(tab, id)
  for text in ["9", typed] { tab.type(kedge, text) }
  if ending == :leave { tab.press("tab") } else if ending == :reload { tab.reload() }
  expect tab.value(kedge) == typed
  try_to_sign(tab, form)
  after = last_entry(tab, id)
  count = typed.to_int() else 1000
  if count > 999 {
    expect after == before
    return
  }

  // The kedge is the fifth line of the usual gear.
  expect after != before and match after.event {
    :inspection(signed) => signed.survey.count_aboard(5) == count
    :later_check(check) => check.found.count_aboard(5) == count
    else => false
  }
}
