import test_tabs { BrowserTab, css, open_tab }
import ./helpers { toms_review }

with test_tabs

const pad = css(".pad svg")

fn at_the_pad() -> BrowserTab {
  tab = open_tab(toms_review)
  tab.click("Mark the rest as not examined")
  tab.click("Sign the handback")
  tab
}

fn drawn(tab: BrowserTab) -> Text { tab.attribute(css(".pad path"), "d") else "" }

fn draw_a_line(tab: BrowserTab) {
  tab.point_at(pad, 20, 20)
  tab.pointer_down()
  tab.point_at(pad, 120, 60)
  tab.pointer_up()
}

test "a signature is drawn only while the pen is down, and goes on the statement" {
  tab = at_the_pad()
  draw_a_line(tab)
  line = drawn(tab)
  expect line.starts_with("M")
  tab.point_at(pad, 200, 30)
  expect drawn(tab) == line
  tab.type("Checker's name", "Nikos")
  tab.click("Sign")
  expect tab.attribute(css(".signature path"), "d") == line
}

test "a signature doesn't outlast Clear, or going back to the statement" {
  tab = at_the_pad()
  draw_a_line(tab)
  tab.click("Clear")
  expect drawn(tab) == ""
  draw_a_line(tab)
  tab.click("Cancel")
  tab.click("Sign the handback")
  expect drawn(tab) == ""
}
