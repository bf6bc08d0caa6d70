import test_tabs { BrowserTab, css, open_blank_tab, open_tab, role, wait }
import ./helpers {
  figures, finish_check, follow_ups, hold, restore_backup, sign_handback, sign_with_keel_held,
  skip_part, start_repair, start_signing_out, toms_statement,
}

with test_tabs

const warning =
  "This releases €1,000.00 to Tom Okafor. Nothing can then be claimed for: Keel (€1,000.00 hold)."

const waiting = "€1,000.00 of Tom Okafor's awaits a check by 8 Mar: Keel"

fn holding_keel() -> BrowserTab {
  tab = open_tab("/")
  sign_with_keel_held(tab)
  tab
}

fn expect_released(tab: BrowserTab, when_and_why: Str) {
  expect figures(tab) == ["€0.00", "€0.00", "€3,000.00"] and tab.count(css(".holds")) == 0
  expect follow_ups(tab) == ["Keel: €1,000.00 hold released {when_and_why} €1,000.00 back"]
  expect tab.texts(css(".signed-for"))
    == ["Tom Okafor signed for €0.00 charged, €1,000.00 held and a refund of €2,000.00."]
}

test "a hold lasts through the seventh day, and then goes from a page that was left open" {
  tab = holding_keel()
  wait(7 * 24h)
  expect figures(tab) == ["€0.00", "€1,000.00", "€2,000.00"]
  wait(24h)
  expect_released(tab, "9 Mar 2027, as the seven days for a check had passed")
}

test "a release that's noticed late has the day that it fell due, even from a backup" {
  tab = holding_keel()
  tab.click("Quay")
  tab.click("Save a backup")
  backup = tab.downloads()[0].body
  tab.close()
  wait(30 * 24h)
  later = open_tab("/")
  if each(false, true) { restore_backup(later, backup) }

  later.visit(toms_statement)
  expect_released(later, "9 Mar 2027, as the seven days for a check had passed")
}

// At nine on 9 Mar in UTC, it's still 8 Mar in Pago Pago.
test "a clock that's set back doesn't take the refund away again" {
  set_time_limit(120s)
  tab = holding_keel()
  is_seen_late = each(false, true)
  if not is_seen_late { tab.close() }
  wait(8 * 24h)
  behind = open_blank_tab()
  behind.set_time_zone("Pacific/Pago_Pago")
  behind.visit(toms_statement)
  expect figures(behind)[2] == if is_seen_late { "€3,000.00" } else { "€2,000.00" }
}

test "her next departure releases a hold, after a warning" {
  tab = holding_keel()
  finish_check(tab, "meltemi")
  start_signing_out(tab)
  expect tab.texts(css("dialog .releases")) == [warning]
  tab.click("Sign")
  tab.visit(toms_statement)
  expect_released(tab, "1 Mar 2027, as her next departure was signed")
}

test "so does a repair of that part, and not of any other" {
  tab = holding_keel()
  tab.click("Logbook and repairs")
  tab.click("Repair Bow and anchor")
  expect tab.count(css(".releases")) == 0
  tab.click("Log it")
  start_repair(tab, "meltemi", "Keel")
  expect tab.texts(css("dialog .releases")) == [warning]
  tab.click("Log it")
  tab.visit(toms_statement)
  expect_released(tab, "1 Mar 2027, as its repair was logged")
}

test "a hold is released by hand with a name, and only once" {
  tab = holding_keel()
  other = open_tab(toms_statement)
  for each_tab in [tab, other] { each_tab.click("Release Keel") }
  tab.click("Release it")
  expect tab.texts(role(:alert)) == ["Enter your name."]
  tab.type("Released by", "Nikos")
  tab.click("Release it")
  expect other.count(css("dialog")) == 0
  expect_released(other, "1 Mar 2027, by Nikos")
}

test "the quay and the list of statements show what's waiting, apart from what's in dispute" {
  tab = holding_keel()
  tab.click("Statements")
  expect tab.texts(css(".stats dd")) == ["€1,120.56", "€460.80", "€1,000.00", "€10,418.64"]
  expect tab.texts(css("tbody tr")).filter(row => row.starts_with("Tom")) == [
    "Tom Okafor Meltemi 1 Mar 2027 Awaiting a check €0.00 €1,000.00 €1,000.00 awaits a check by 8 Mar €2,000.00",
  ]
  tab.click("Quay")
  expect tab.texts(css("[aria-label=Meltemi] .dispute")) == [waiting]
  tab.click(waiting)
  expect tab.address() == toms_statement
  tab.click("Quay")
  wait(8 * 24h)
  expect not tab.is_visible(waiting)
}

// Meltemi's keel is worth more than her deposit.
test "a warning names the money that goes back, where the deposit didn't cover the hold" {
  tab = open_tab("/")
  skip_part(tab, "meltemi", "Keel")
  finish_check(tab, "meltemi")
  hold(tab, "Keel")
  sign_handback(tab)
  finish_check(tab, "meltemi")
  tab.click("Sign her out")
  expect tab.texts(css("dialog .releases")) == [
    "This releases €3,000.00 to Tom Okafor. Nothing can then be claimed for: Keel (€3,720.00 hold).",
  ]
}
