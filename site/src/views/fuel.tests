import test_tabs { css, open_tab }
import ./helpers { choose }

with test_tabs

// Three eighths of Meltemi's 210 litres is 78 whole litres.
test "a low gauge is charged by the litre, and the dial shows the shortfall" {
  tab = open_tab("/yachts/meltemi/check?step=fuel")
  tab.click("⅝")
  expect tab.texts(css(".verdict")) == ["Fuel short €152.10"]
  expect tab.texts(css(".why")) == ["Full at departure, ⅝ now. 78 litres × €1.95."]
  expect tab.attribute(css(".shortfall"), "stroke-dasharray") == "0 5 3 8"
  expect tab.attribute(css(".departure"), "transform") == "rotate(80)"
  expect tab.attribute(css(".needle"), "style") == "rotate: 20deg;"
  choose(tab, "Why the fuel couldn't be examined", "Gauge not working")
  expect tab.texts(css(".verdict")) == ["Not examined"] and tab.count(css(".needle")) == 0
}
