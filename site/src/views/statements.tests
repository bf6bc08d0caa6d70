import test_tabs { css, open_tab }

with test_tabs

// Marta's charges are 210 × 82% and 640 × 82%. Luca's are 300 × 55% and 8 × 57%, and Pieter's
// 180 × 90%. The four deposits come to 10,000.
test "every statement is listed, newest first, and the totals add up" {
  tab = open_tab("/statements")
  expect tab.texts(css("tbody tr:first-child td"))
    == ["Claire Dubois", "Kalypso", "1 Mar 2027", "In dispute", "€92.00", "€460.80", "€1,447.20"]
  expect tab.texts(css(".row-link")).last() == "Marta Kowalska"
  expect tab.texts(css(".stats dd")) == ["€1,120.56", "€460.80", "€8,418.64"]
  tab.click("Luca Ferri")
  expect tab.address() == "/yachts/thalassa/statements/2"
}

test "an open dispute shows on the quay until it's settled" {
  tab = open_tab("/")
  tab.click("€460.80 is held in dispute with Claire Dubois")
  tab.click("Settle Port quarter")
  tab.click("Nothing")
  tab.click(css("dialog .primary"))
  tab.click("Quay")
  expect not tab.has_text(css("main"), "held in dispute with")
  tab.click("Statements")
  expect tab.texts(css(".stats dd")) == ["€1,120.56", "€0.00", "€8,879.44"]
}
