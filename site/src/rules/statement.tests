import ./helpers { day }

fn charge(amount: Price) -> Line {
  Line { finding: Finding.priced(:fuel, :fuel_short, amount, 100), title: "Fuel", reason: "" }
}

fn disputed(amount: Price) -> Line {
  Line { ..charge(amount), objection: Objection { text: "It was like that." } }
}

fn figures(settlement: Settlement) -> Text {
  "{settlement.charged} {settlement.held} {settlement.refund} {settlement.waived}"
}

test "the deposit is divided into charges, money held and a refund" {
  expect figures(settle(2000, [])) == "0.00 0.00 2000.00 0.00"
  expect figures(settle(2000, [charge(100.10), disputed(500), charge(20)]))
    == "120.10 500.00 1379.90 0.00"
}

test "nothing is taken beyond the deposit, and undisputed charges come first" {
  expect figures(settle(2000, [disputed(900), charge(1500)])) == "1500.00 500.00 0.00 400.00"
  expect figures(settle(2000, [disputed(900), charge(2500)])) == "2000.00 0.00 0.00 1400.00"
  expect figures(settle(0, [charge(1)])) == "0.00 0.00 0.00 1.00"
}

test "holds get only what charges and disputes leave, and none of that is waived" {
  keel = Hold { subject: :part(:keel), title: "Keel", amount: 900 }
  expect figures(settle(2000, [charge(500), disputed(400)], holds: [keel]))
    == "500.00 1300.00 200.00 0.00"
  tight = settle(2000, [charge(1500), disputed(400)], holds: [keel])
  expect figures(tight) == "1500.00 500.00 0.00 0.00" and tight.awaiting == 100
  expect figures(settle(2000, [], holds: [Hold { ..keel, is_open: false }]))
    == "0.00 0.00 2000.00 0.00"
}

test "a dispute is ended once, for no more than was claimed" {
  var statement = Statement {
    skipper: "Jo",
    left_on: day("2026-06-06"),
    returned_on: day("2026-06-13"),
    deposit: 2000,
    lines: [charge(100), disputed(500)],
    remarks: "",
  }

  expect statement.agree(0, 50) fails Refusal.not_in_dispute
  expect statement.lower(day("2026-06-14"), 1, 50, "Goodwill", "Nikos") fails Refusal.in_dispute
  expect statement.agree(1, 500.01) fails Refusal.more_than_claimed(500)
  statement.agree(1, 200)
  expect figures(statement.settlement()) == "300.00 0.00 1700.00 0.00"
  expect statement.agree(1, 500) fails Refusal.not_in_dispute
}
