import test_tabs { css, open_tab, role }

with test_tabs

test "a yacht is added with the usual gear, once her form is filled in" {
  tab = open_tab("/")
  tab.click("Add a yacht")
  tab.type("Name", "Nefeli")
  tab.click("Save")
  expect tab.texts(role(:alert)) == ["Only the model can be left blank."]
  tab.type("Launched on", "2999-04-01")
  tab.click("Save")
  expect tab.texts(role(:alert)) == ["She can't have been launched in the future."]
  tab.type("Launched on", "2025-04-01")
  tab.click("Save")
  expect tab.is_visible("Launched on 1 Apr 2025.") and tab.is_visible("Edit Fenders")
  tab.click("Quay")
  expect tab.texts(css(".berth h2")) == ["Thalassa", "Meltemi", "Kalypso", "Nefeli"]
}

test "on charter she can be renamed, but her prices are locked" {
  tab = open_tab("/yachts/meltemi")
  tab.click("Particulars")
  expect tab.is_disabled("Euros a litre")
  tab.type("Name", "Meltemi II")
  tab.click("Save")
  expect tab.texts(css("h1")) == ["Meltemi II"]
}

test "in port her tank and fuel price can be changed" {
  tab = open_tab("/yachts/kalypso")
  tab.click("Particulars")
  tab.type("Fuel tank in litres", "140")
  tab.type("Euros a litre", "2.10")
  tab.click("Save")
  tab.visit("/yachts/kalypso/check?step=fuel")
  expect tab.is_visible("Her tank holds 140 litres, at €2.10 a litre.")
}

test "the samples stay gone once they've been removed" {
  tab = open_tab("/")
  for name in ["Thalassa", "Meltemi", "Kalypso"] {
    tab.click("{name}'s logbook")
    tab.click("Particulars")
    tab.click("Remove her from the fleet")
    tab.click("Remove")
  }

  expect tab.address() == "/"
  tab.reload()
  expect tab.is_visible("There are no yachts yet. Add one, and check her out to her first crew.")
}
