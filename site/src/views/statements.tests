import test_tabs { BrowserTab, css, open_tab, role }
import ./helpers {
  figures, finish_check, grade_part, hold, sign_later_check, sign_handback, skip_part,
}

with test_tabs

// Marta's charges are 210 × 82% and 640 × 82%. Luca's are 300 × 55% and 8 × 57%, and Pieter's
// 180 × 90%. The four deposits come to 10,000.
test "every statement is listed, newest first, and the totals add up" {
  tab = open_tab("/statements")
  expect tab.texts(css("tbody tr:first-child td"))
    == ["Claire Dubois", "Kalypso", "1 Mar 2027", "In dispute", "€92.00", "€460.80", "€1,447.20"]
  expect tab.texts(css(".row-link")).last() == "Marta Kowalska"
  expect tab.texts(css(".stats dd")) == ["€1,120.56", "€460.80", "€8,418.64"]
  tab.click("Luca Ferri")
  expect tab.address() == "/yachts/thalassa/statements/2"
}

test "an open dispute shows on the quay until it's settled" {
  tab = open_tab("/")
  tab.click("€460.80 is held in dispute with Claire Dubois")
  tab.click("Settle Port quarter")
  tab.click("Nothing")
  tab.click(css("dialog .primary"))
  tab.click("Quay")
  expect not tab.has_text(css("main"), "held in dispute with")
  tab.click("Statements")
  expect tab.texts(css(".stats dd")) == ["€1,120.56", "€0.00", "€8,879.44"]
}

fn row_for_tom(tab: BrowserTab) -> List<Text> {
  tab.click("Statements")
  tab.texts(css("tbody tr", showing: "Tom Okafor"))
}

// Meltemi's transom is worth 90% of 1,400, and light damage is 15% of that.
test "a statement is both in dispute and awaiting a check, until that check ends its hold" {
  set_time_limit(120s)
  tab = open_tab("/")
  grade_part(tab, "meltemi", "Transom", "Light")
  skip_part(tab, "meltemi", "Keel")
  finish_check(tab, "meltemi")
  tab.click("Object to Transom")
  hold(tab, "Keel", amount: "1000")
  sign_handback(tab)
  expect figures(tab) == ["€0.00", "€1,189.00", "€1,811.00"]
  expect row_for_tom(tab) == [
    "Tom Okafor Meltemi 1 Mar 2027 In dispute, and awaiting a check €0.00 €1,189.00 €1,000.00 awaits a check by 8 Mar €1,811.00",
  ]
  tab.click("Quay")
  expect tab.texts(css("[aria-label=Meltemi] .dispute")) == [
    "€189.00 is held in dispute with Tom Okafor",
    "€1,000.00 of Tom Okafor's awaits a check by 8 Mar: Keel",
  ]
  tab.click("Make a later check of Meltemi")
  sign_later_check(tab)
  expect tab.texts(role(:alert)) == ["Record at least one thing before signing."]
  tab.click("Wear")
  sign_later_check(tab)
  expect figures(tab) == ["€0.00", "€189.00", "€2,811.00"]
  expect row_for_tom(tab) == ["Tom Okafor Meltemi 1 Mar 2027 In dispute €0.00 €189.00 €2,811.00"]
}
