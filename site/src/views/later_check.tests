import test_tabs { BrowserTab, css, open_blank_tab, open_tab, role, wait }
import ./helpers {
  backup_before_follow_ups, choose, count_on_deck, figures, finish_check, follow_ups, hold, jam,
  log_repair, restock, restore_backup, settle, sign_later_check, sign_handback, sign_out,
  sign_with_keel_held, skip_gauge, toms_later_check, toms_statement,
}

with test_tabs

const closed = "Nothing more can be recorded. Each thing is checked once, within seven days of the handback, and before it's repaired or she leaves again."

fn grading_keel(grade: Str) -> BrowserTab {
  tab = open_tab("/")
  sign_with_keel_held(tab)
  tab.click("Make a later check")
  tab.click(grade)
  tab
}

test "a claim starts as a dispute, says that it was found later, and is settled like any other" {
  set_time_limit(120s)
  tab = grading_keel("Light")
  tab.type("Note on Keel", "Scraped")
  tab.reload()
  outcome = "Keel: light. Of its €1,000.00 hold, €558.00 is claimed and €442.00 released."
  expect tab.texts(css(".outcome")) == [outcome]
  expect figures(open_tab(toms_statement)) == ["€0.00", "€1,000.00", "€2,000.00"]
  sign_later_check(tab, name: " ")
  expect tab.texts(role(:alert)) == ["Enter your name."]
  sign_later_check(tab)
  expect figures(tab) == ["€0.00", "€558.00", "€2,442.00"]
  expect tab.texts(css(".charges p")) == [
    "Sound at departure, now light damage. Noted: “Scraped”. €600.00 × 93% at 2 years 5 months old.",
    "This was found later, so the skipper hasn't signed for it.",
  ]
  expect tab.texts(css(".excused strong")) == ["Bow and anchor"]
  expect not tab.is_visible("Make a later check")
  settle(tab, "Keel", "500")
  tab.set_printing(each(false, true))
  expect figures(tab) == ["€500.00", "€0.00", "€2,500.00"]
  expect follow_ups(tab) == ["Later check: Keel 1 Mar 2027, by Nikos {outcome} €442.00 back"]
  expect tab.texts(css(".signed-for"))
    == ["Tom Okafor signed for €0.00 charged, €1,000.00 held and a refund of €2,000.00."]
}

test "a claim that its hold cuts short says so, and the check is in her log" {
  tab = grading_keel("Moderate")
  sign_later_check(tab)
  expect tab.texts(css(".amount")) == ["€1,000.00 disputed"]
  expect tab.has_text(
    css(".charges"),
    "That's €1,488.00, but only the €1,000.00 that was held is claimed.",
  )
  tab.click("Quay")
  expect tab.texts(css("[aria-label=Meltemi] .dispute"))
    == ["€1,000.00 is held in dispute with Tom Okafor"]
  tab.click("Meltemi's logbook")
  expect tab.texts(css(".job > strong"))
    == ["Keel: moderate damage", "Bow and anchor: light damage"]
  expect tab.is_visible("1 Mar 2027, later check: Moderate")
  tab.click("Log")
  expect tab.texts(css(".entries > li:first-child"))
    == ["Later check 1 Mar 2027 Keel Moderate Checked by Nikos Statement 2"]
}

fn sign_with_lockers_jammed(tab: BrowserTab) {
  count_on_deck(tab, "meltemi", "Fenders", 5)
  for locker in ["Anchor locker", "Port cockpit locker"] { jam(tab, "meltemi", locker) }
  finish_check(tab, "meltemi")
  skip_gauge(tab, "meltemi")
  tab.click("Next: Review")
  hold(tab, "Fenders")
  hold(tab, "Fuel", amount: "300")
  sign_handback(tab)
}

test "lockers and the gauge are checked over two visits, on a phone" {
  set_time_limit(120s)
  tab = open_blank_tab()
  tab.add_touch_screen()
  tab.resize(360, 740)
  tab.visit("/")
  sign_with_lockers_jammed(tab)
  expect not tab.overflows_horizontally(css("html"))
  for address in ["/statements", "/"] {
    tab.visit(address)
    expect not tab.overflows_horizontally(css("html"))
  }

  tab.tap("Make a later check of Meltemi")
  expect not tab.overflows_horizontally(css("html"))
  tab.tap("Anchor locker as listed")
  tab.tap("Empty")
  tab.tap("Leave Fuel gauge for another visit")
  sign_later_check(tab)
  expect figures(tab) == ["€0.00", "€340.70", "€2,659.30"]
  tab.tap("Make a later check")
  expect tab.texts(css("section h2")) == ["Port cockpit locker", "Fuel gauge"]
  expect tab.value("Fenders, Port cockpit locker") == "0"
  tab.tap("One fewer: Mooring lines, Port cockpit locker")
  tab.tap("½")
  sign_later_check(tab, name: "Eleni")
  expect figures(tab) == ["€0.00", "€245.45", "€2,754.55"]
  expect tab.texts(css(".follow-ups li:last-child > *")) == [
    "Later check: Port cockpit locker, Fuel gauge",
    "1 Mar 2027, by Eleni",
    "Fenders: 5 of 6 found. Of its €40.70 hold, €40.70 is claimed and €0.00 released.",
    "Mooring lines: 3 of 4 found. With no hold, nothing is claimed.",
    "Shore power cable: 1 of 1 found. With no hold, nothing is claimed.",
    "Fuel: ½. Of its €300.00 hold, €204.75 is claimed and €95.25 released.",
    "€95.25 back",
  ]
  expect tab.texts(css(".excused strong")) == ["Bow and anchor"]
  expect not tab.overflows_horizontally(css("html"))
  tab.visit("/yachts/meltemi")
  expect tab.texts(css(".job > strong"))[1..] == ["Fenders: 5 of 6", "Mooring lines: 3 of 4"]
}

test "a form that was left open records nothing once it's too late, or has been signed elsewhere" {
  set_time_limit(120s)
  tab = grading_keel("Severe")
  wait(7 * 24h)
  expect tab.is_visible("Sign the check")
  other = open_tab(toms_later_check)
  match each("time", "departure", "repair", "check") {
    "time" => wait(24h)
    "departure" => {
      other.click("Leave Keel for another visit")
      sign_out(other, "meltemi")
    }
    "repair" => log_repair(other, "meltemi", "Keel")
    else => {
      other.click("Wear")
      sign_later_check(other)
    }
  }

  expect tab.texts(role(:alert)) == [closed] and not tab.is_visible("Sign the check")
  tab.click("Statement")
  expect figures(tab) == ["€0.00", "€0.00", "€3,000.00"] and follow_ups(tab).size == 1
}

// The page notices a new day two seconds into it.
test "nor does one that's signed before the page has noticed the date" {
  tab = grading_keel("Severe")
  wait(Duration.from_ms(86_400_000 - Clock.now().ms() % 86_400_000) + 7 * 24h + 100ms)
  sign_later_check(tab)
  expect tab.texts(role(:alert)) == ["It's too late for that check, so nothing has been recorded."]
}

test "a handback that an earlier release signed can be checked, and nothing is claimed" {
  tab = open_tab("/")
  restore_backup(tab, backup_before_follow_ups)
  tab.click("Make a later check of Meltemi")
  tab.click("Severe")
  sign_later_check(tab)
  expect figures(tab) == ["€100.00", "€0.00", "€2,900.00"]
  expect follow_ups(tab)
    == ["Later check: Keel 1 Mar 2027, by Nikos Keel: severe. With no hold, nothing is claimed."]
}

test "neither the later check nor its statement breaks under random use" {
  set_time_limit(120s)
  tab = open_tab("/")
  sign_with_lockers_jammed(tab)
  tab.visit(each(toms_later_check, toms_statement))
  tab.run_random_steps(25)
}

// Kalypso's boathook is short, so it can be restocked before the check.
test "a locker that neither inspection opened lists what belongs there, and warns of a restock" {
  tab = open_tab("/")
  jam(tab, "kalypso", "Anchor locker")
  sign_out(tab, "kalypso")
  jam(tab, "kalypso", "Anchor locker")
  finish_check(tab, "kalypso")
  expect tab.count(css(".offer")) == 0
  sign_handback(tab)
  tab.click("Make a later check")
  expect tab.texts(css(".counter > span"))
    == ["Kedge anchor 1 expected", "Long shore line 1 expected"]
  restocked = "Gear has been put aboard since. Count only what the crew left."
  expect not tab.is_visible(restocked)
  restock(open_tab("/"), "kalypso", "Boathook")
  expect tab.is_visible(restocked)
  choose(tab, "Also found: Anchor locker", "Towels")
  tab.click("One fewer: Kedge anchor, Anchor locker")
  sign_later_check(tab)
  expect figures(tab) == ["€0.00", "€0.00", "€2,000.00"]
  tab.visit("/yachts/kalypso")
  expect tab.texts(css(".job > strong"))[1..] == ["Kedge anchor: 0 of 1"]
}
