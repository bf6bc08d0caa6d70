// Steps that the page's tests share.
import test_tabs { BrowserTab, css, role }

// Whatever has no answer yet is as before, or as listed, with a full tank. This ends at the review.
pub fn finish_check(tab: BrowserTab, id: Str) {
  tab.visit("/yachts/{id}/check")
  tab.click("I've seen the rest, and they're as before")
  tab.click("Next: Gear")
  tab.click("I've counted the rest, and they're as listed")
  tab.click("Next: Fuel")
  tab.click("Full")
  tab.click("Next: Review")
}

pub fn sign_out(tab: BrowserTab, id: Str, deposit: Str? = none) {
  finish_check(tab, id)
  tab.click("Sign her out")
  tab.type("Skipper's name", "Sam Reyes")
  if deposit is some(amount) { tab.type("Deposit in euros", amount) }
  tab.type("Checker's name", "Eleni")
  tab.click("Sign")
}

// From the review, to the signed statement.
pub fn sign_handback(tab: BrowserTab) {
  tab.click("Sign the handback")
  tab.type("Checker's name", "Eleni")
  tab.click("Sign")
}

pub fn count_on_deck(tab: BrowserTab, id: Str, gear: Str, count: Int) {
  tab.visit("/yachts/{id}/check?step=lockers")
  tab.type("{gear}, On deck", "{count}")
  tab.press("enter")
}

pub fn choose(tab: BrowserTab, list: Str, option: Str) {
  tab.click(list)
  tab.click(role(:option, option))
}

pub fn rename(tab: BrowserTab, id: Str, name: Str, model: Str) {
  tab.visit("/yachts/{id}")
  tab.click("Particulars")
  tab.type("Name", name)
  tab.type("Model", model)
  tab.click("Save")
}

pub fn restore_from(tab: BrowserTab, bytes: [u8]) {
  tab.add_file("backup.json", "application/json", bytes)
  tab.click("Restore a backup")
  tab.type(css("input[type=file]"), "backup.json")
}

// What's charged, held and refunded.
pub fn figures(tab: BrowserTab) -> List<Text> { tab.texts(css(".paper dd"))[..3] }

pub fn follow_ups(tab: BrowserTab) -> List<Text> { tab.texts(css(".follow-ups li")) }

pub fn settle(tab: BrowserTab, title: Str, amount: Str) {
  tab.click("Settle {title}")
  tab.type("Agreed charge in euros", amount)
  tab.click(css("dialog .primary"))
}

pub fn lower(tab: BrowserTab, title: Str, amount: Str, reason: Str, name: Str = "Nikos") {
  tab.click("Lower {title}")
  tab.type("New charge in euros", amount)
  tab.type("Reason", reason)
  tab.type("Lowered by", name)
  tab.click("Lower it")
}

pub fn skip_part(tab: BrowserTab, id: Str, part: Str, why: Str = "No diver") {
  tab.visit("/yachts/{id}/check")
  tab.click(part)
  choose(tab, "Why {part} couldn't be examined", why)
}

pub fn jam(tab: BrowserTab, id: Str, locker: Str) {
  tab.visit("/yachts/{id}/check?step=lockers")
  choose(tab, "Why {locker} couldn't be examined", "Locked or jammed")
}

// With no amount, this takes what's offered.
pub fn hold(tab: BrowserTab, title: Str, amount: Str? = none) {
  tab.click("Hold money for {title}")
  if amount is some(euros) { tab.type("Euros to hold", euros) }
  tab.click("Hold it")
}

// Meltemi is signed back with no diver for her keel, and €1,000 held for it.
pub fn sign_with_keel_held(tab: BrowserTab) {
  skip_part(tab, "meltemi", "Keel")
  finish_check(tab, "meltemi")
  hold(tab, "Keel", amount: "1000")
  sign_handback(tab)
}

// From a later check's form, to its statement.
pub fn sign_check(tab: BrowserTab, name: Str = "Nikos") {
  tab.type("Checker's name", name)
  tab.click("Sign the check")
}
