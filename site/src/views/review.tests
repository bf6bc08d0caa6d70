import test_tabs { css, open_tab }

with test_tabs

// The figures are charged, held, refund and deposit. sample.tests works out Thalassa's lines.
const figures = css(".paper dd")

test "the statement lists each charge, and what was let off" {
  tab = open_tab("/yachts/thalassa/check?step=signing")
  expect tab.texts(css(".charges strong")) == ["Genoa", "Starboard quarter", "Fenders", "Fuel"]
  expect tab.texts(css(".amount")) == ["€275.00", "€196.80", "€40.70", "€48.75"]
  expect tab.texts(css(".excused strong"))
    == ["Keel", "Transom", "Cockpit", "Winch handles", "Wine glasses"]
  expect tab.texts(figures) == ["€561.25", "€0.00", "€1,938.75", "€2,500.00"]
  tab.click("Mark the rest as not examined")
  expect tab.count(css(".excused .verdict", text: "Not examined")) == 5
  expect tab.texts(figures) == ["€561.25", "€0.00", "€1,938.75", "€2,500.00"]
}

test "an objection holds the money, leaves the refund alone, and can be withdrawn" {
  tab = open_tab("/yachts/thalassa/check?step=signing")
  tab.click("Object to Genoa")
  expect tab.is_focused("Objection to Genoa")
  tab.type("Objection to Genoa", "It was already going.")
  tab.reload()
  expect tab.value("Objection to Genoa") == "It was already going."
  expect tab.texts(figures) == ["€286.25", "€275.00", "€1,938.75", "€2,500.00"]
  tab.click("Withdraw the objection to Genoa")
  expect tab.texts(figures) == ["€561.25", "€0.00", "€1,938.75", "€2,500.00"]
}

test "the bar is drawn in proportion" {
  tab = open_tab("/yachts/thalassa/check?step=signing")
  tab.click("Object to Genoa")
  widths = [css(".bar .charged"), css(".bar .held"), css(".bar .refund")].map(
    it => tab.attribute(it, "style") else ""
  )
  expect widths == ["width: 11.45%;", "width: 11%;", "width: 77.55%;"]
}

// Meltemi's keel is worth 93% of 4,000.
test "the running figures follow the inspection, and stop at the deposit" {
  tab = open_tab("/yachts/meltemi/check")
  expect tab.texts(css("dd")) == ["€0.00", "€0.00", "€3,000.00", "€3,000.00"]
  tab.click("Keel")
  tab.click("Severe")
  expect tab.texts(css("dd")) == ["€3,000.00", "€0.00", "€0.00", "€3,000.00"]
  for step in ["Next: Gear", "Next: Fuel", "Next: Review"] { tab.click(step) }
  expect tab.texts(css(".waived"))
    == ["A further €720.00 is beyond the deposit, and isn't charged."]
}
