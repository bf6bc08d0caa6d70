import test_tabs { css, open_tab, role, wait }
import ./helpers {
  backup_before_follow_ups, correct_deposit, count_on_deck, figures, follow_ups, lower,
  restore_backup, settle, sign_back, sign_out, toms_review,
}

with test_tabs

const claires = "/yachts/kalypso/statements/1"

test "a charge is lowered at any time, and the statement still shows what was signed for" {
  set_time_limit(120s)
  tab = open_tab("/")
  if each(false, true) { restore_backup(tab, backup_before_follow_ups) }

  tab.visit(claires)
  expect tab.count(css(".signed-for")) == 0
  lower(tab, "Boathook", "0", "Found under a berth")
  expect figures(tab) == ["€62.40", "€460.80", "€1,476.80"]
  expect not tab.is_visible("Lower Boathook") and not tab.is_visible("Lower Port quarter")
  settle(tab, "Port quarter", "400")
  tab.visit("/yachts/kalypso")
  expect tab.texts(css(".job > strong")) == ["Port quarter: moderate damage", "Boathook: 0 of 1"]
  sign_out(tab, "kalypso")
  wait(24h)
  tab.visit(claires)
  lower(tab, "Port quarter", "250", "The yard charged less", name: "Eleni")
  tab.reload()
  tab.set_printing(each(false, true))
  expect figures(tab) == ["€312.40", "€0.00", "€1,687.60"]
  expect tab.texts(css(".amount")) == ["€250.00", "€0.00", "€62.40"]
  expect follow_ups(tab) == [
    "Boathook lowered from €29.60 to €0.00 1 Mar 2027, by Nikos: “Found under a berth” €29.60 back",
    "Port quarter lowered from €400.00 to €250.00 2 Mar 2027, by Eleni: “The yard charged less” €150.00 back",
  ]
  expect tab.texts(css(".signed-for"))
    == ["Claire Dubois signed for €92.00 charged, €460.80 held and a refund of €1,447.20."]
}

test "lowering needs a smaller amount, a reason and a name" {
  unexplained = "Lowering a charge needs a reason, and the name of whoever does it."
  (amount, reason, name, problem) = each(
    ("250", "Goodwill", "Nikos", some("Enter less than is charged now.")),
    ("300", "Goodwill", "Nikos", some("Enter less than is charged now.")),
    ("200", " ", "Nikos", some(unexplained)),
    ("200", "Goodwill", " ", some(unexplained)),
    ("", "Goodwill", "Nikos", some("Enter the new charge, or 0 to drop it.")),

    // The field itself stops this.
    ("-5", "Goodwill", "Nikos", none),
  )

  tab = open_tab(claires)
  settle(tab, "Port quarter", "400")
  lower(tab, "Port quarter", "250", "The yard charged less")
  saved = tab.stored_file("yachts/kalypso")?.body else panic("she was saved")
  lower(tab, "Port quarter", amount, reason, name: name)
  expect tab.texts(css("dialog [role=alert]")).first() == problem
  tab.click("Cancel")
  expect tab.stored_file("yachts/kalypso")?.body == saved
}

test "a form that was left open can't raise what another tab has lowered" {
  tab = open_tab(claires)
  tab.click("Lower Fuel")
  tab.type("New charge in euros", "50")
  tab.type("Reason", "Goodwill")
  tab.type("Lowered by", "Eleni")
  lower(open_tab(claires), "Fuel", "40", "The gauge sticks")
  tab.click("Lower it")
  expect tab.texts(role(:alert)) == ["Enter less than is charged now."]
}

// Meltemi's dinghy is worth 891.00.
test "a charge that's beyond the deposit gives nothing back until it's lowered below it" {
  tab = open_tab(toms_review)
  correct_deposit(tab, "500", "Paid in part")
  count_on_deck(tab, "meltemi", "Dinghy", 0)
  sign_back(tab, "meltemi")
  expect figures(tab) == ["€500.00", "€0.00", "€0.00"]
  lower(tab, "Dinghy", "600", "It was old")
  expect figures(tab) == ["€500.00", "€0.00", "€0.00"] and tab.count(css(".signed-for")) == 0
  lower(tab, "Dinghy", "450", "And patched")
  expect figures(tab) == ["€450.00", "€0.00", "€50.00"]
  expect follow_ups(tab) == [
    "Dinghy lowered from €891.00 to €600.00 1 Mar 2027, by Nikos: “It was old”",
    "Dinghy lowered from €600.00 to €450.00 1 Mar 2027, by Nikos: “And patched” €50.00 back",
  ]
}
