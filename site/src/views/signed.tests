import test_tabs { BrowserTab, css, open_tab, role }
import ./helpers { figures_and_deposit }

with test_tabs

fn ready_to_sign() -> BrowserTab {
  tab = open_tab("/yachts/thalassa/check?step=signing")
  expect tab.is_disabled("Sign the handback")
  tab.click("Mark the rest as not examined")
  tab
}

test "a signed statement keeps its figures, objections and remarks" {
  tab = ready_to_sign()
  tab.click("Object to Genoa")
  tab.type("Objection to Genoa", "It was already going.")
  tab.type("Anything else that the skipper wants on record", "The fridge never worked.")
  tab.click("Sign the handback")
  tab.click("Sign")
  expect tab.texts(role(:alert)) == ["Both the checker and the skipper have to be named."]
  tab.type("Checker's name", "Nikos")
  tab.click("Sign")
  tab.reload()
  expect tab.address() == "/yachts/thalassa/statements/3"
  expect figures_and_deposit(tab) == ["€286.25", "€275.00", "€1,938.75", "€2,500.00"]
  expect tab.texts(css(".words"))
    == ["The skipper objects: “It was already going.”", "The fridge never worked."]
  expect tab.has_text(css(".paper header"), "Anna Lindqvist, 22 Feb 2027 to 1 Mar 2027")
  expect tab.texts(css(".signatures strong")) == ["Nikos", "Anna Lindqvist"]
}

test "a finding that's changed in another tab stops the signing" {
  tab = ready_to_sign()
  tab.click("Sign the handback")
  other = open_tab("/yachts/thalassa/check?step=fuel")
  other.click("Empty")
  tab.type("Checker's name", "Nikos")
  tab.click("Sign")
  expect tab.texts(role(:alert))
    == ["The statement has just changed. Read it again before signing."]
}

test "two tabs can't both sign one return" {
  tab = ready_to_sign()
  other = open_tab("/yachts/thalassa/check?step=signing")
  for each_tab in [tab, other] {
    each_tab.click("Sign the handback")
    each_tab.type("Checker's name", "Nikos")
    expect each_tab.count(css("dialog")) == 1
  }

  tab.click("Sign")
  expect other.count(css("dialog")) == 0
  other.visit("/yachts/thalassa/statements/4")
  expect other.is_visible("There's no such statement")
}

// Kalypso's quarter is 640 × 72%, her boathook 40 × 74%, and her fuel 32 litres at 1.95.
test "settling a dispute releases what was held" {
  tab = open_tab("/yachts/kalypso/statements/1")
  expect figures_and_deposit(tab) == ["€92.00", "€460.80", "€1,447.20", "€2,000.00"]
  tab.click("Settle Port quarter")
  tab.click(css("dialog .primary"))
  expect tab.texts(role(:alert)) == ["Enter the amount that was agreed, or 0 to drop the charge."]
  tab.type("Agreed charge in euros", "460.81")
  tab.click(css("dialog .primary"))
  expect tab.texts(role(:alert)) == ["That's more than the €460.80 that was claimed."]
  tab.click("Half")
  tab.click(css("dialog .primary"))
  expect figures_and_deposit(tab) == ["€322.40", "€0.00", "€1,677.60", "€2,000.00"]
  expect tab.texts(css(".amount")) == ["€230.40", "€29.60", "€62.40"]
  expect tab.is_visible("Settled at €230.40, of €460.80 claimed.")
  expect not tab.is_visible("Settle Port quarter")
}
