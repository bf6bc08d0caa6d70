import test_tabs { css, open_tab }

with test_tabs

test "a first visit shows the sample fleet, and a reload doesn't add it again" {
  tab = open_tab("/")
  tab.reload()
  expect tab.texts(css(".berth h2")) == ["Thalassa", "Meltemi", "Kalypso"]
  expect tab.texts(css(".berth .badge")) == ["23 of 27 checked", "On charter", "In port"]
  expect tab.is_visible("Damage on record in 1 place.")
}

test "each card's drawing shows where that yacht is damaged" {
  tab = open_tab("/")
  expect tab.attribute(css("[aria-label=Kalypso] [data-tone=noted]"), "data-part") == "port_quarter"
  expect tab.attribute(css("[aria-label=Meltemi] [data-tone=noted]"), "data-part") == "bow"
  expect tab.count(css("[aria-label=Thalassa] [data-tone=charged]")) == 2
}
