import test_tabs { BrowserTab, css, open_blank_tab, open_tab, role, wait }
import ./helpers {
  backup_before_taking_back, figures, finish_check, follow_ups, grade_part, jam, log_repair,
  restock, restore_backup, sign_back, sign_later_check, sign_departure, sign_out,
  sign_with_keel_held, skip_part, toms_later_check, toms_statement,
}

with test_tabs

const kalypsos_log = "/yachts/kalypso?section=entries"
const button = "Take back the repair of Port quarter"

fn with_repair(is_renewal: Bool = false) -> BrowserTab {
  tab = open_tab("/")
  log_repair(tab, "kalypso", "Port quarter", is_renewal: is_renewal)
  tab
}

// The newest entry is in row 1.
fn open_form(tab: BrowserTab, id: Str, row: Int = 1) {
  tab.visit("/yachts/{id}?section=entries")
  tab.click(css(".entries > li:nth-child({row}) button"))
}

fn submit(tab: BrowserTab, reason: Str = "Wrong yacht", name: Str = "Nikos") {
  tab.type("Reason", reason)
  tab.type("Taken back by", name)
  tab.click("Take it back")
}

fn take_back(tab: BrowserTab, id: Str, row: Int = 1) {
  open_form(tab, id, row: row)
  submit(tab)
}

fn jobs(tab: BrowserTab) -> List<Text> {
  tab.visit("/yachts/kalypso")
  tab.texts(css(".job > strong"))
}

fn expect_taken_back(tab: BrowserTab) {
  expect jobs(tab) == ["Port quarter: moderate damage", "Boathook: 0 of 1"]
  expect tab.count(css(".blueprint [data-tone=noted]")) == 1
  expect tab.texts(css(".trail strong")) == ["Sound", "Moderate"]
  tab.click("Log")
  expect tab.texts(css(".entries > li:first-child")) == [
    "Port quarter repaired (taken back) 1 Mar 2027 New gelcoat Taken back on 1 Mar 2027 by Nikos: “Wrong yacht”",
  ]
  expect tab.count(css(".entries button")) == 0
  tab.click("Quay")
  expect tab.has_text(css("[aria-label=Kalypso]"), "Damage on record in 1 place.")
}

// She leaves with her port quarter graded sound. This ends at her statement.
fn play_week(tab: BrowserTab, grade_at_return: Str) {
  grade_part(tab, "kalypso", "Port quarter", "Sound")
  sign_out(tab, "kalypso")
  grade_part(tab, "kalypso", "Port quarter", grade_at_return)
  sign_back(tab, "kalypso")
}

test "a repair is taken back for good, through a reload and a backup" {
  tab = with_repair()
  expect jobs(tab) == ["Boathook: 0 of 1"]
  take_back(tab, "kalypso")
  expect tab.count(css("dialog")) == 0
  tab.reload()
  expect_taken_back(tab)
  tab.click("Save a backup")
  phone = open_tab("/", browser: "phone")
  restore_backup(phone, tab.downloads()[0].body)
  expect_taken_back(phone)
}

test "so is a repair from an earlier release's backup" {
  tab = open_tab("/")
  restore_backup(tab, backup_before_taking_back)
  take_back(tab, "kalypso")
  expect_taken_back(tab)
}

test "the next crew doesn't pay for the crack, unless its repair is logged again" {
  tab = with_repair()
  take_back(tab, "kalypso")
  is_logged_again = each(false, true)
  if is_logged_again { log_repair(tab, "kalypso", "Port quarter") }
  play_week(tab, "Moderate")
  if is_logged_again {
    expect figures(tab) == ["€460.80", "€0.00", "€1,539.20"]
  } else {
    expect figures(tab) == ["€0.00", "€0.00", "€2,000.00"]
    expect tab.has_text(
      css(".excused"),
      "Moderate damage was signed for on 1 Mar 2027, and no worse now.",
    )
  }
}

test "a part whose renewal is taken back is as old as it was" {
  tab = with_repair(is_renewal: true)
  take_back(tab, "kalypso")
  expect tab.is_visible("Port quarter renewed (taken back)")
  log_repair(tab, "kalypso", "Port quarter")
  play_week(tab, "Light")
  expect figures(tab) == ["€172.80", "€0.00", "€1,827.20"]
  expect tab.has_text(css(".charges"), "€240.00 × 72% at 7 years old.")
}

test "the other repair of a part still counts, until it's taken back too" {
  tab = with_repair()
  log_repair(tab, "kalypso", "Port quarter")
  take_back(tab, "kalypso", row: 2)
  expect tab.texts(css(".entries strong"))[..2]
    == ["Port quarter repaired", "Port quarter repaired (taken back)"]
  expect jobs(tab) == ["Boathook: 0 of 1"]
  take_back(tab, "kalypso")
  expect jobs(tab) == ["Port quarter: moderate damage", "Boathook: 0 of 1"]
}

test "it's refused with a blank reason or name, and is offered for nothing but a repair" {
  tab = with_repair()
  restock(tab, "kalypso", "Boathook")
  open_form(tab, "kalypso", row: 2)
  (reason, name) = each((" ", "Nikos"), ("Wrong yacht", ""))
  submit(tab, reason: reason, name: name)
  expect tab.texts(role(:alert))
    == ["Taking a repair back needs a reason, and the name of whoever does it."]
  tab.click("Cancel")
  expect tab.count(css(".entries button")) == 1 and jobs(tab).is_empty()
}

test "it's too late once she's signed out, even from an open form or after her handback" {
  tab = with_repair()
  open_form(tab, "kalypso")
  other = open_tab("/")
  sign_out(other, "kalypso")
  if each(false, true) { sign_back(other, "kalypso") }

  submit(tab)
  expect tab.texts(role(:alert))
    == ["She has been signed out since that repair, so it can't be taken back."]
  other.visit(kalypsos_log)
  expect other.is_visible("Port quarter repaired") and not other.is_visible(button)
}

test "of two tabs with the form open, only the first takes it back" {
  tab = with_repair()
  other = open_tab("/")
  for each_tab in [tab, other] { open_form(each_tab, "kalypso") }
  submit(tab)
  submit(other, reason: "Too early", name: "Eleni")
  expect other.texts(role(:alert)) == ["That repair has already been taken back."]
  expect_taken_back(other)
}

test "an open form doesn't take back another repair that a backup has put in its place" {
  tab = open_tab("/")
  log_repair(tab, "kalypso", "Keel")
  open_form(tab, "kalypso")
  other = open_tab("/")
  restore_backup(other, backup_before_taking_back)
  submit(tab)
  expect tab.texts(role(:alert)) == ["That repair is no longer in her log."]
  expect jobs(tab) == ["Boathook: 0 of 1"]
}

test "a half-done departure check has to answer that part again" {
  tab = with_repair()
  tab.visit("/yachts/kalypso/check")
  tab.click("I've seen the rest, and they're as before")
  take_back(tab, "kalypso")
  tab.visit("/yachts/kalypso/check")
  expect tab.texts(css(".part .verdict")) == List.filled(18, Text("Sound"))
  tab.click("Port quarter as before")
  expect tab.texts(css("#row-port_quarter .verdict")) == ["Moderate"]
}

fn repair_keel_unseen(is_held: Bool) -> BrowserTab {
  tab = open_tab("/")
  if is_held {
    sign_with_keel_held(tab)
  } else {
    skip_part(tab, "meltemi", "Keel")
    sign_back(tab, "meltemi")
  }

  log_repair(tab, "meltemi", "Keel")
  tab.visit(toms_statement)
  expect not tab.is_visible("Make a later check")
  tab
}

test "a later check is offered again, and the refund doesn't fall even if there was a hold" {
  is_held = each(false, true)
  tab = repair_keel_unseen(is_held)
  open_form(tab, "meltemi")
  warning = "The €1,000.00 hold for Keel stays released, since Tom Okafor's refund can't fall. Nothing can be claimed for it."
  expect tab.texts(css("dialog .releases")) == if is_held { [warning] } else { [] }
  submit(tab)
  tab.click("Quay")
  tab.click("Make a later check of Meltemi")
  tab.click("Light")
  sign_later_check(tab)
  expect figures(tab) == ["€0.00", "€0.00", "€3,000.00"]
  expect follow_ups(tab).last()
    == "Later check: Keel 1 Mar 2027, by Nikos Keel: light. With no hold, nothing is claimed."
  tab.visit("/yachts/meltemi")
  expect tab.texts(css(".job > strong")) == ["Keel: light damage", "Bow and anchor: light damage"]
}

// The keel's grade can't be signed while its repair stands, so the check is for the locker alone.
fn sign_check_beside_repair() -> BrowserTab {
  tab = open_tab("/")
  skip_part(tab, "meltemi", "Keel")
  jam(tab, "meltemi", "Anchor locker")
  sign_back(tab, "meltemi")
  for step in ["Make a later check", "Moderate", "Anchor locker as listed"] { tab.click(step) }
  tab.type("Note on Keel", "Gouged")
  log_repair(tab, "meltemi", "Keel")
  tab.visit(toms_later_check)
  sign_later_check(tab)
  tab
}

test "a later check's unsigned grade is there again, and is signed before she leaves" {
  set_time_limit(120s)
  tab = sign_check_beside_repair()
  take_back(tab, "meltemi", row: 2)
  tab.visit(toms_later_check)
  expect tab.texts(css("[aria-pressed=true]")) == ["Moderate"]
  expect tab.value("Note on Keel") == "Gouged"
  finish_check(tab, "meltemi")
  expect tab.is_disabled("Sign her out")
  tab.click("Go to the later check")
  sign_later_check(tab)
  tab.visit("/yachts/meltemi/check?step=signing")
  sign_departure(tab)
  for step in ["Check Meltemi in", "Keel", "Moderate"] { tab.click(step) }
  sign_back(tab, "meltemi")
  expect figures(tab) == ["€0.00", "€0.00", "€3,000.00"]
  expect tab.has_text(css(".excused"), "Moderate damage was signed for on 1 Mar 2027")
}

test "while the repair stands, that grade doesn't keep her in port" {
  tab = sign_check_beside_repair()
  sign_out(tab, "meltemi")
  expect tab.is_visible("Check Meltemi in")
}

test "taking back a repair of another part says nothing of the hold" {
  tab = repair_keel_unseen(true)
  log_repair(tab, "meltemi", "Bow and anchor")
  open_form(tab, "meltemi")
  expect tab.count(css(".releases")) == 0
}

test "on 9 Mar it can still be taken back, but it's too late for a check" {
  tab = repair_keel_unseen(false)
  tab.close()
  wait(8 * 24h)
  later = open_tab("/")
  take_back(later, "meltemi")
  expect later.texts(css(".entries > li:first-child")) == [
    "Keel repaired (taken back) 1 Mar 2027 New gelcoat Taken back on 9 Mar 2027 by Nikos: “Wrong yacht”",
  ]
  later.visit(toms_statement)
  expect not later.is_visible("Make a later check")
}

test "it fits a phone, even with a long word for a reason" {
  set_time_limit(120s)
  tab = open_blank_tab()
  tab.add_touch_screen()
  tab.resize(360, 740)
  log_repair(tab, "kalypso", "Port quarter")
  tab.tap("Log")
  tab.tap(button)
  expect not tab.overflows_horizontally(css("dialog"))
  submit(tab, reason: "Wrong".repeat(30))
  expect tab.is_visible("Port quarter repaired (taken back)")
  expect not tab.overflows_horizontally(css("html"))
}
