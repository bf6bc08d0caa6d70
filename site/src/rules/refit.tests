import ./expected { in_stock }
import ./helpers { day, example_terms, fenders }
import ./sample { sample_fleet }

test "gear that's added or increased isn't taken for an old shortage" {
  today = day("2026-06-13")
  var kalypso = copy sample_fleet(today)[2]
  paddles = Gear { ..fenders(), name: "Paddles", quantity: 2 }
  add_gear(edit kalypso, today, paddles)
  expect in_stock(kalypso, 17, paddles) == 2
  more = Gear { ..paddles, quantity: 5 }
  change_gear(edit kalypso, today, 17, more)
  expect in_stock(kalypso, 17, more) == 5
}

test "gear that's been removed can't be changed, and its id isn't used again" {
  today = day("2026-06-13")
  var kalypso = copy sample_fleet(today)[2]
  remove_gear(edit kalypso, 16)
  add_gear(edit kalypso, today, Gear { ..fenders(), name: "Towels" })
  expect change_gear(edit kalypso, today, 16, fenders()) fails Refusal.unknown_gear
}

// Kalypso's one boathook was lost, and has been paid for.
test "a number that's changed and put back leaves a shortage on record, until it's restocked" {
  today = day("2026-06-13")
  var kalypso = copy sample_fleet(today)[2]
  boathook = copy kalypso.terms.inventory[2]
  three = Gear { ..boathook, quantity: 3 }
  change_gear(edit kalypso, today, 2, three)
  expect in_stock(kalypso, 2, three) == 0
  change_gear(edit kalypso, today, 2, boathook)
  expect in_stock(kalypso, 2, boathook) == 0
  kalypso.restock(today, 2, 1)
  change_gear(edit kalypso, today, 2, three)
  expect in_stock(kalypso, 2, three) == 3
}

test "a yacht that was saved with one name twice can still be refitted, and put right" {
  today = day("2026-06-13")
  var terms = example_terms()
  terms.add_gear(fenders())
  var yacht = Yacht("Thalassa", "Oceanis 40", terms)
  set_part_price(edit yacht, :keel, 100)
  change_gear(edit yacht, today, 2, Gear { ..fenders(), price: 60 })
  change_gear(edit yacht, today, 2, Gear { ..fenders(), name: "Μπαλόνια" })
  expect add_gear(edit yacht, today, Gear { ..fenders(), name: "ΜΠΑΛΌΝΙΑ" }) fails Refusal.same_name
  expect yacht.terms.inventory.map((_, gear) => gear.name) == ["Fenders", "Μπαλόνια"]
}
