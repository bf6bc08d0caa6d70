// Steps that the page's tests share.
import test_tabs { BrowserTab, css, role }

// Tom Okafor is out in Meltemi. These are his review, and then his statement and its later check.
pub const toms_review = "/yachts/meltemi/check?step=signing"
pub const toms_statement = "/yachts/meltemi/statements/2"
pub const toms_later_check = "/yachts/meltemi/statements/2/check"

// The samples Meltemi and Kalypso, from the last release that couldn't correct a deposit.
pub const backup_before_corrections: [u8] = embed "backups/before_corrections.json"

// The same two, from the last release that had no follow-ups. Meltemi came back on 1 Mar with no
// diver for her keel, and her €204.75 for fuel was settled at €100.
pub const backup_before_follow_ups: [u8] = embed "backups/before_follow_ups.json"

// Kalypso with her port quarter repaired, from the last release that couldn't take a repair back.
pub const backup_before_taking_back: [u8] = embed "backups/before_taking_back.json"

// From the last release that took any fuel price. Kalypso's is €1,689.00, and her crew came back
// with ⅞ of a tank. Meltemi's crew paid for two lifejackets while her fore cabin was locked.
pub const backup_before_price_limit: [u8] = embed "backups/before_price_limit.json"

// Whatever has no answer yet is as before, or as listed, with a full tank. This ends at the review.
pub fn finish_check(tab: BrowserTab, id: Str) {
  tab.visit("/yachts/{id}/check")
  tab.click("I've seen the rest, and they're as before")
  tab.click("Next: Gear")
  tab.click("I've counted the rest, and they're as listed")
  tab.click("Next: Fuel")
  tab.click("Full")
  tab.click("Next: Review")
}

// From a departure's review, to its signing form with both names filled in.
pub fn start_signing_out(tab: BrowserTab, checker: Str = "Eleni") {
  tab.click("Sign her out")
  tab.type("Skipper's name", "Sam Reyes")
  tab.type("Checker's name", checker)
}

// From a departure's review, to the quay.
pub fn sign_departure(tab: BrowserTab, deposit: Str? = none, checker: Str = "Eleni") {
  start_signing_out(tab, checker: checker)
  if deposit is some(amount) { tab.type("Deposit in euros", amount) }
  tab.click("Sign")
}

// From a return's review, to the signed statement.
pub fn sign_handback(tab: BrowserTab) {
  tab.click("Sign the handback")
  tab.type("Checker's name", "Eleni")
  tab.click("Sign")
}

pub fn sign_out(tab: BrowserTab, id: Str, deposit: Str? = none) {
  finish_check(tab, id)
  sign_departure(tab, deposit: deposit)
}

pub fn sign_back(tab: BrowserTab, id: Str) {
  finish_check(tab, id)
  sign_handback(tab)
}

// Whatever has no answer yet isn't examined. This ends at the review.
pub fn skip_the_rest(tab: BrowserTab, id: Str) {
  tab.visit("/yachts/{id}/check?step=signing")
  tab.click("Mark the rest as not examined")
}

pub fn grade_part(tab: BrowserTab, id: Str, part: Str, grade: Str) {
  tab.visit("/yachts/{id}/check")
  tab.click(part)
  tab.click(role(:button, grade))
}

pub fn count_on_deck(tab: BrowserTab, id: Str, gear: Str, count: Int) {
  tab.visit("/yachts/{id}/check?step=lockers")
  tab.type("{gear}, On deck", "{count}")
  tab.press("enter")
}

pub fn choose(tab: BrowserTab, list: Str, option: Str) {
  tab.click(list)
  tab.click(role(:option, option))
}

pub fn rename(tab: BrowserTab, id: Str, name: Str, model: Str) {
  tab.visit("/yachts/{id}")
  tab.click("Particulars")
  tab.type("Name", name)
  tab.type("Model", model)
  tab.click("Save")
}

// From the quay. If the file would replace a yacht, this ends at the question.
pub fn choose_backup(tab: BrowserTab, bytes: [u8]) {
  tab.add_file("backup.json", "application/json", bytes)
  tab.click("Restore a backup")
  tab.type(css("input[type=file]"), "backup.json")
}

pub fn restore_backup(tab: BrowserTab, bytes: [u8]) {
  choose_backup(tab, bytes)
  tab.click("Restore")
}

// What's charged, held and refunded, and the deposit.
pub fn figures_and_deposit(tab: BrowserTab) -> List<Text> { tab.texts(css(".paper dd")) }

pub fn figures(tab: BrowserTab) -> List<Text> { figures_and_deposit(tab)[..3] }

pub fn follow_ups(tab: BrowserTab) -> List<Text> { tab.texts(css(".follow-ups li")) }

pub fn settle(tab: BrowserTab, title: Str, amount: Str) {
  tab.click("Settle {title}")
  tab.type("Agreed charge in euros", amount)
  tab.click(css("dialog .primary"))
}

pub fn lower(tab: BrowserTab, title: Str, amount: Str, reason: Str, name: Str = "Nikos") {
  tab.click("Lower {title}")
  tab.type("New charge in euros", amount)
  tab.type("Reason", reason)
  tab.type("Lowered by", name)
  tab.click("Lower it")
}

pub fn correct_deposit(tab: BrowserTab, amount: Str, reason: Str, name: Str = "Nikos") {
  tab.click("Correct the deposit")
  tab.type("Deposit in euros", amount)
  tab.type("Reason", reason)
  tab.type("Corrected by", name)
  tab.click("Correct it")
}

pub fn skip_part(tab: BrowserTab, id: Str, part: Str, why: Str = "No diver") {
  tab.visit("/yachts/{id}/check")
  tab.click(part)
  choose(tab, "Why {part} couldn't be examined", why)
}

pub fn jam(tab: BrowserTab, id: Str, locker: Str) {
  tab.visit("/yachts/{id}/check?step=lockers")
  choose(tab, "Why {locker} couldn't be examined", "Locked or jammed")
}

pub fn skip_gauge(tab: BrowserTab, id: Str) {
  tab.visit("/yachts/{id}/check?step=fuel")
  choose(tab, "Why the fuel couldn't be examined", "Gauge not working")
}

// With no amount, this takes what's offered.
pub fn hold(tab: BrowserTab, title: Str, amount: Str? = none) {
  tab.click("Hold money for {title}")
  if amount is some(euros) { tab.type("Euros to hold", euros) }
  tab.click("Hold it")
}

// Meltemi is signed back with no diver for her keel, and €1,000 held for it.
pub fn sign_with_keel_held(tab: BrowserTab) {
  skip_part(tab, "meltemi", "Keel")
  finish_check(tab, "meltemi")
  hold(tab, "Keel", amount: "1000")
  sign_handback(tab)
}

// From a later check's form, to its statement.
pub fn sign_later_check(tab: BrowserTab, name: Str = "Nikos") {
  tab.type("Checker's name", name)
  tab.click("Sign the check")
}

// This leaves the form open.
pub fn start_repair(tab: BrowserTab, id: Str, part: Str) {
  tab.visit("/yachts/{id}")
  tab.click("Log other work")
  tab.type("Part", part)
}

pub fn log_repair(tab: BrowserTab, id: Str, part: Str, is_renewal: Bool = false) {
  start_repair(tab, id, part)
  tab.type("What was done", "New gelcoat")
  if is_renewal { tab.click("Replaced with new, so its age starts again") }
  tab.click("Log it")
}

// With no count, this takes what's offered.
pub fn restock(tab: BrowserTab, id: Str, gear: Str, count: Str? = none) {
  tab.visit("/yachts/{id}")
  tab.click("Restock {gear}")
  if count is some(typed) { tab.type("How many were put aboard?", typed) }
  tab.click("Log it")
}

// This and take_off end at her inventory.
pub fn carry(tab: BrowserTab, id: Str, gear: Str, quantity: Int) {
  tab.visit("/yachts/{id}?section=inventory")
  tab.click("Edit {gear}")
  tab.type("How many", "{quantity}")
  tab.click("Save")
}

pub fn take_off(tab: BrowserTab, id: Str, gear: Str) {
  tab.visit("/yachts/{id}?section=inventory")
  for step in ["Edit {gear}", "Take it off the inventory", "Remove"] { tab.click(step) }
}
