import test_tabs { BrowserTab, css, open_tab, role, wait }
import ./helpers {
  correct_deposit, count_on_deck, figures, figures_and_deposit, finish_check, grade_part, jam,
  sign_departure, sign_handback, sign_out, skip_gauge, skip_part, toms_review,
}

with test_tabs

const corrections = css(".corrections li")

// sample.tests works out Thalassa's lines.
test "the statement lists each charge, and what was let off" {
  tab = open_tab("/yachts/thalassa/check?step=signing")
  expect tab.texts(css(".charges strong")) == ["Genoa", "Starboard quarter", "Fenders", "Fuel"]
  expect tab.texts(css(".amount")) == ["€275.00", "€196.80", "€40.70", "€48.75"]
  expect tab.texts(css(".excused strong"))
    == ["Keel", "Transom", "Cockpit", "Winch handles", "Wine glasses"]
  expect figures_and_deposit(tab) == ["€561.25", "€0.00", "€1,938.75", "€2,500.00"]
  tab.click("Mark the rest as not examined")
  expect tab.count(css(".excused .verdict", text: "Not examined")) == 5
  expect figures_and_deposit(tab) == ["€561.25", "€0.00", "€1,938.75", "€2,500.00"]
}

test "an objection holds the money, leaves the refund alone, and can be withdrawn" {
  tab = open_tab("/yachts/thalassa/check?step=signing")
  tab.click("Object to Genoa")
  expect tab.is_focused("Objection to Genoa")
  tab.type("Objection to Genoa", "It was already going.")
  tab.reload()
  expect tab.value("Objection to Genoa") == "It was already going."
  expect figures_and_deposit(tab) == ["€286.25", "€275.00", "€1,938.75", "€2,500.00"]
  tab.click("Withdraw the objection to Genoa")
  expect figures_and_deposit(tab) == ["€561.25", "€0.00", "€1,938.75", "€2,500.00"]
}

test "the bar is drawn in proportion" {
  tab = open_tab("/yachts/thalassa/check?step=signing")
  tab.click("Object to Genoa")
  widths = [css(".bar .charged"), css(".bar .held"), css(".bar .refund")].map(
    it => tab.attribute(it, "style") else ""
  )
  expect widths == ["width: 11.45%;", "width: 11%;", "width: 77.55%;"]
}

// Meltemi's keel is worth 93% of 4,000.
test "the running figures follow the inspection, and stop at the deposit" {
  tab = open_tab("/yachts/meltemi/check")
  expect tab.texts(css("dd")) == ["€0.00", "€0.00", "€3,000.00", "€3,000.00"]
  tab.click("Keel")
  tab.click("Severe")
  expect tab.texts(css("dd")) == ["€3,000.00", "€0.00", "€0.00", "€3,000.00"]
  for step in ["Next: Gear", "Next: Fuel", "Next: Review"] { tab.click(step) }
  expect tab.texts(css(".waived"))
    == ["A further €720.00 is beyond the deposit, and isn't charged."]
}

// Kalypso's dinghy is worth 80% of 1,100.
test "a mistyped deposit can be corrected until the handback is signed" {
  tab = open_tab("/")
  sign_out(tab, "kalypso", deposit: "200")
  count_on_deck(tab, "kalypso", "Dinghy", 0)
  finish_check(tab, "kalypso")
  expect figures_and_deposit(tab) == ["€200.00", "€0.00", "€0.00", "€200.00"]
  expect tab.texts(css(".waived"))
    == ["A further €680.00 is beyond the deposit, and isn't charged."]
  correct_deposit(tab, "2000", "Typed a zero too few")
  for is_signed in [false, true] {
    if is_signed { sign_handback(tab) }
    expect figures_and_deposit(tab) == ["€880.00", "€0.00", "€1,120.00", "€2,000.00"]
    expect tab.count(css(".waived")) == 0
    expect tab.texts(corrections)
      == ["€200.00 to €2,000.00 1 Mar 2027, by Nikos: “Typed a zero too few”"]
    expect tab.is_visible("Correct the deposit") == not is_signed
  }
}

// Meltemi's dinghy is worth 891.00, and a fender 40.70.
test "the latest correction counts, and all are listed in order, on paper too" {
  tab = open_tab(toms_review)
  correct_deposit(tab, "300", "The card was refused")
  wait(24h)
  correct_deposit(tab, "500", "They added cash", name: "Eleni")
  count_on_deck(tab, "meltemi", "Dinghy", 0)
  count_on_deck(tab, "meltemi", "Fenders", 5)
  finish_check(tab, "meltemi")
  tab.click("Object to Dinghy")
  if each(false, true) { sign_handback(tab) }
  tab.set_printing(each(false, true))
  expect figures_and_deposit(tab) == ["€40.70", "€459.30", "€0.00", "€500.00"]
  expect tab.texts(corrections) == [
    "€3,000.00 to €300.00 1 Mar 2027, by Nikos: “The card was refused”",
    "€300.00 to €500.00 2 Mar 2027, by Eleni: “They added cash”",
  ]
}

test "a correction doesn't start the hour, or reach the next crew" {
  tab = open_tab(toms_review)
  correct_deposit(tab, "500", "Paid in part")
  expect tab.count(css(".hour")) == 0
  finish_check(tab, "meltemi")
  expect tab.count(css(".hour")) == 1
  sign_handback(tab)
  sign_out(tab, "meltemi")
  tab.visit(toms_review)
  expect figures_and_deposit(tab).last() == "€3,000.00" and tab.count(corrections) == 0
}

test "a correction needs a new amount that a departure would take, a reason and a name" {
  unexplained = "A correction needs a reason, and the name of whoever makes it."
  (amount, reason, name, problem) = each(
    ("3000", "Typo", "Nikos", some("That's what the deposit is already.")),
    ("2000", " ", "Nikos", some(unexplained)),
    ("2000", "Typo", " ", some(unexplained)),
    ("", "Typo", "Nikos", some("Enter the deposit that was paid.")),

    // The field itself stops these.
    ("-5", "Typo", "Nikos", none),
    ("1000000.01", "Typo", "Nikos", none),
    ("20.005", "Typo", "Nikos", none),
  )

  tab = open_tab(toms_review)
  saved = tab.stored_file("yachts/meltemi")?.body else panic("she was saved")
  correct_deposit(tab, amount, reason, name: name)
  expect tab.texts(css("dialog [role=alert]")).first() == problem
  tab.click("Cancel")
  expect tab.stored_file("yachts/meltemi")?.body == saved
}

test "a correction in another tab stops the signing, even if it's then taken back" {
  tab = open_tab("/")
  finish_check(tab, "meltemi")
  tab.click("Sign the handback")
  other = open_tab(toms_review)
  correct_deposit(other, "2000", "Typo")
  if each(false, true) { correct_deposit(other, "3000", "It was right") }
  tab.type("Checker's name", "Eleni")
  tab.click("Sign")
  expect tab.texts(role(:alert))
    == ["The statement has just changed. Read it again before signing."]
}

test "a correction's form closes if another tab signs the handback" {
  tab = open_tab(toms_review)
  tab.click("Correct the deposit")
  other = open_tab("/")
  finish_check(other, "meltemi")
  expect tab.is_visible("Correct it")
  sign_handback(other)
  expect not tab.is_visible("Correct it")
}

fn grade_kalypsos_bow(tab: BrowserTab, grade: Str, note: Str) {
  grade_part(tab, "kalypso", "Starboard bow", grade)
  tab.type("Note", note)
}

// Kalypso's starboard bow is worth 72% of 1,600.
test "a charged part's line quotes the departure's note too, and says which is which" {
  (at_departure, notes) = each(
    (
      "Scratch 10 cm by the cleat",
      "Noted at departure: “Scratch 10 cm by the cleat”. Noted at return: “Scratch by the cleat”.",
    ),
    ("", "Noted: “Scratch by the cleat”."),
  )

  tab = open_tab("/")
  grade_kalypsos_bow(tab, "Wear", at_departure)
  sign_out(tab, "kalypso")
  grade_kalypsos_bow(tab, "Light", "Scratch by the cleat")
  finish_check(tab, "kalypso")
  for is_signed in [false, true] {
    if is_signed { sign_handback(tab) }
    expect tab.texts(css(".amount")) == ["€172.80"]
    expect tab.texts(css(".charges p"))
      == ["Wear at departure, now light damage. {notes} €240.00 × 72% at 7 years old."]
  }
}

test "what a departure couldn't examine isn't charged for, and each line says why" {
  set_time_limit(120s)
  tab = open_tab("/")
  skip_part(tab, "kalypso", "Keel")
  jam(tab, "kalypso", "Anchor locker")
  finish_check(tab, "kalypso")
  skip_gauge(tab, "kalypso")
  tab.click("Review")
  sign_departure(tab)
  grade_part(tab, "kalypso", "Keel", "Moderate")
  tab.click("Next: Gear")
  tab.type("Kedge anchor, Anchor locker", "0")
  finish_check(tab, "kalypso")
  for step in ["Fuel 1/1", "½", "Review"] { tab.click(step) }
  sign_handback(tab)
  expect figures(tab) == ["€0.00", "€0.00", "€2,000.00"]
  for line in [
    "Keel Not checked at departure Now moderate damage, but nobody examined it before she left.",
    "Kedge anchor Not checked at departure 0 of 1 found. Not opened at departure: anchor locker.",
    "Fuel Not checked at departure ½ now. The gauge wasn't read at departure.",
  ] {
    expect tab.texts(css(".excused .item")).has(line)
  }
}
