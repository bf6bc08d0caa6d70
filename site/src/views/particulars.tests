import test_tabs { BrowserTab, css, open_blank_tab, open_tab, role }
import ./helpers {
  backup_before_price_limit, figures, finish_check, rename, restore_backup, sign_handback, sign_out,
}

with test_tabs

test "a yacht is added with the usual gear, once her form is filled in" {
  tab = open_tab("/")
  tab.click("Add a yacht")
  tab.type("Name", "Nefeli")
  tab.click("Save")
  expect tab.texts(role(:alert)) == ["Only the model can be left blank."]
  tab.type("Launched on", "2999-04-01")
  tab.click("Save")
  expect tab.texts(role(:alert)) == ["She can't have been launched in the future."]
  tab.type("Launched on", "2025-04-01")
  tab.click("Save")
  expect tab.is_visible("Launched on 1 Apr 2025.") and tab.is_visible("Edit Fenders")
  tab.click("Quay")
  expect tab.texts(css(".berth h2")) == ["Thalassa", "Meltemi", "Kalypso", "Nefeli"]
}

test "on charter she can be renamed, but her prices are locked" {
  tab = open_tab("/yachts/meltemi")
  tab.click("Particulars")
  expect tab.is_disabled("Euros a litre")
  tab.type("Name", "Meltemi II")
  tab.click("Save")
  expect tab.texts(css("h1")) == ["Meltemi II"]
}

test "in port her tank and fuel price can be changed" {
  tab = open_tab("/yachts/kalypso")
  tab.click("Particulars")
  tab.type("Fuel tank in litres", "140")
  tab.type("Euros a litre", "2.10")
  tab.click("Save")
  tab.visit("/yachts/kalypso/check?step=fuel")
  expect tab.is_visible("Her tank holds 140 litres, at €2.10 a litre.")
}

const advice =
  "Enter the price of a litre in euros and cents, such as 1.69 or 1,69. It can't be above €10.00."

fn price_fuel(tab: BrowserTab, typed: Str) {
  tab.visit("/yachts/kalypso")
  tab.click("Particulars")
  tab.type("Euros a litre", typed)
  tab.click("Save")
}

fn expect_fuel_price(tab: BrowserTab, price: Str) {
  tab.visit("/yachts/kalypso/check?step=fuel")
  expect tab.is_visible("Her tank holds 130 litres, at {price} a litre.")
}

test "a price as the pump shows it is refused, with an example that can be typed" {
  set_time_limit(120s)
  tab = open_blank_tab()
  tab.set_language(each("en", "el"))
  for typed in ["1,689", "1.689", "10.01"] {
    price_fuel(tab, typed)
    expect tab.texts(role(:alert)) == [advice]
    expect_fuel_price(tab, "€1.95")
  }

  price_fuel(tab, "10")
  expect_fuel_price(tab, "€10.00")
  price_fuel(tab, each("1.69", "1,69"))
  expect_fuel_price(tab, "€1.69")
  sign_out(tab, "kalypso")
  finish_check(tab, "kalypso")
  for step in ["Fuel 1/1", "⅞", "Next: Review"] { tab.click(step) }
  sign_handback(tab)
  expect figures(tab) == ["€27.04", "€0.00", "€1,972.96"]
}

test "so it is for a new yacht" {
  tab = open_tab("/")
  tab.click("Add a yacht")
  tab.type("Name", "Nefeli")
  tab.type("Launched on", "2025-04-01")
  tab.type("Euros a litre", "1,689")
  tab.click("Save")
  expect tab.texts(role(:alert)) == [advice]
}

test "a higher price from an earlier release has to be put right, unless she's on charter" {
  tab = open_tab("/")
  restore_backup(tab, backup_before_price_limit)
  rename(tab, "kalypso", "Nausikaa", "")
  expect tab.texts(role(:alert)) == [advice]
  sign_out(tab, "kalypso")
  rename(tab, "kalypso", "Nausikaa", "")
  expect tab.texts(css("h1")) == ["Nausikaa"]
  expect_fuel_price(tab, "€1,689.00")
}

test "the samples stay gone once they've been removed" {
  tab = open_tab("/")
  for name in ["Thalassa", "Meltemi", "Kalypso"] {
    tab.click("{name}'s logbook")
    tab.click("Particulars")
    tab.click("Remove her from the fleet")
    tab.click("Remove")
  }

  expect tab.address() == "/"
  tab.reload()
  expect tab.is_visible("There are no yachts yet. Add one, and check her out to her first crew.")
}
