import test_tabs { BrowserTab, css, open_tab, role }
import ./helpers {
  choose, count_on_deck, figures, finish_check, hold, jam, sign_with_keel_held, skip_part,
  toms_review,
}

with test_tabs

const offered = css(".offer > span")
const held = css(".holds .amount")

fn without_diver() -> BrowserTab {
  tab = open_tab("/")
  skip_part(tab, "meltemi", "Keel")
  finish_check(tab, "meltemi")
  tab
}

// Meltemi's keel is worth 93% of 4,000.
test "nothing is held unless the base asks, and then only from a cent up to the limit" {
  tab = without_diver()
  expect tab.texts(offered) == ["Keel up to €3,720.00"]
  (amount, problem) = each(
    ("3720.01", "That's more than the worst finding would cost this crew."),
    ("0", "A hold has to be above zero."),
    ("", "Enter the amount to hold."),
  )

  hold(tab, "Keel", amount: amount)
  expect tab.texts(role(:alert)) == [problem]
  tab.click("Cancel")
  expect figures(tab) == ["€0.00", "€0.00", "€3,000.00"]
  hold(tab, "Keel", amount: "0.01")
  expect figures(tab) == ["€0.00", "€0.01", "€2,999.99"]
}

test "a signed statement says how much awaits a check, for what and until when, on paper too" {
  tab = open_tab("/")
  sign_with_keel_held(tab)
  tab.reload()
  tab.set_printing(each(false, true))
  expect figures(tab) == ["€0.00", "€1,000.00", "€2,000.00"]
  expect tab.texts(css(".awaiting")) == [
    "€1,000.00 of what's held awaits a check by 8 Mar 2027. What isn't claimed by then, or by her next departure, is released.",
  ]
  expect tab.texts(css(".holds strong")) == ["Keel"] and tab.texts(held) == ["€1,000.00 hold"]
}

test "a hold can be changed or dropped until signing" {
  tab = without_diver()
  hold(tab, "Keel")
  expect figures(tab) == ["€0.00", "€3,000.00", "€0.00"] and tab.count(offered) == 0
  expect tab.has_text(css(".awaiting"), "all that the deposit has left for holds of €3,720.00")
  tab.click("Change the hold for Keel")
  tab.type("Euros to hold", "250")
  tab.click("Hold it")
  tab.reload()
  expect figures(tab) == ["€0.00", "€250.00", "€2,750.00"]
  tab.click("Drop the hold for Keel")
  expect figures(tab) == ["€0.00", "€0.00", "€3,000.00"] and tab.count(offered) == 1
}

test "a hold goes once its part is examined, and doesn't come back unasked" {
  tab = without_diver()
  hold(tab, "Keel", amount: "1000")
  tab.visit("/yachts/meltemi/check")
  tab.click("Keel")
  tab.click("Sound")
  expect tab.texts(css("dd")) == ["€0.00", "€0.00", "€3,000.00", "€3,000.00"]
  choose(tab, "Why Keel couldn't be examined", "No diver")
  expect tab.texts(css("dd")) == ["€0.00", "€0.00", "€3,000.00", "€3,000.00"]
}

test "a hold shrinks with its limit, and doesn't grow back" {
  tab = open_tab("/")
  count_on_deck(tab, "meltemi", "Fenders", 4)
  jam(tab, "meltemi", "Anchor locker")
  finish_check(tab, "meltemi")
  hold(tab, "Fenders")
  expect tab.texts(held) == ["€81.40 hold"]
  for count in [5, 4] {
    count_on_deck(tab, "meltemi", "Fenders", count)
    tab.visit(toms_review)
    expect tab.texts(held) == ["€40.70 hold"]
  }
}

// Her bow is worth 90% of 1,200, and its light damage is 15% of that.
test "the limit leaves out what's on record, and nothing is offered for what's still to check" {
  tab = open_tab("/")
  skip_part(tab, "meltemi", "Bow and anchor", why: "Couldn't get at it")
  tab.visit(toms_review)
  expect tab.texts(offered) == ["Bow and anchor up to €918.00"]
}

test "a hold that's changed in another tab stops the signing" {
  tab = without_diver()
  tab.click("Sign the handback")
  hold(open_tab(toms_review), "Keel")
  tab.type("Checker's name", "Eleni")
  tab.click("Sign")
  expect tab.texts(role(:alert))
    == ["The statement has just changed. Read it again before signing."]
}

test "the warning about unanswered checks says that money can be held, at a return alone" {
  tab = open_tab(toms_review)
  expect tab.has_text(css(".unfinished"), "charged for, unless money is held for a later check.")
  tab.visit("/yachts/kalypso/check?step=signing")
  expect tab.has_text(css(".unfinished"), "can't be charged for.")
}
