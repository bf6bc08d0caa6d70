import ./expected { lockers_as_expected, set_count }
import ./helpers { day, example_terms, fenders }
import ./sample { come_back, sample_fleet }
import ./stock { count_on_record }

const today = day("2026-06-13")

test "gear that's added or increased isn't taken for an old shortage" {
  var kalypso = copy sample_fleet(today)[2]
  paddles = Gear { ..fenders(), name: "Paddles", quantity: 2 }
  add_gear(edit kalypso, today, paddles)
  expect count_on_record(kalypso.log, 17, paddles) == 2
  more = Gear { ..paddles, quantity: 5 }
  change_gear(edit kalypso, today, 17, more)
  expect count_on_record(kalypso.log, 17, more) == 5
}

test "gear that's been removed can't be changed, and its id isn't used again" {
  var kalypso = copy sample_fleet(today)[2]
  remove_gear(edit kalypso, 16)
  add_gear(edit kalypso, today, Gear { ..fenders(), name: "Towels" })
  expect change_gear(edit kalypso, today, 16, fenders()) fails Refusal.unknown_gear
}

// Kalypso's one boathook was lost, and has been paid for.
test "a number that's changed and put back leaves a shortage on record, until it's restocked" {
  var kalypso = copy sample_fleet(today)[2]
  boathook = copy kalypso.terms.inventory[2]
  three = Gear { ..boathook, quantity: 3 }
  change_gear(edit kalypso, today, 2, three)
  expect count_on_record(kalypso.log, 2, three) == 0
  change_gear(edit kalypso, today, 2, boathook)
  expect count_on_record(kalypso.log, 2, boathook) == 0
  kalypso.restock(today, 2, 1)
  change_gear(edit kalypso, today, 2, three)
  expect count_on_record(kalypso.log, 2, three) == 3
}

test "and leaves the rest of a shortage that has been restocked in part" {
  var kalypso = copy sample_fleet(today)[2]
  boathook = copy kalypso.terms.inventory[2]
  three = Gear { ..boathook, quantity: 3 }
  change_gear(edit kalypso, today, 2, three)
  kalypso.restock(today, 2, 1)
  change_gear(edit kalypso, today, 2, boathook)
  change_gear(edit kalypso, today, 2, three)
  expect count_on_record(kalypso.log, 2, three) == 1
}

test "a yacht that was saved with one name twice can still be refitted, and put right" {
  var terms = example_terms()
  terms.add_gear(fenders())
  var yacht = Yacht("Thalassa", "Oceanis 40", terms)
  set_part_price(edit yacht, :keel, 100)
  change_gear(edit yacht, today, 2, Gear { ..fenders(), price: 60 })
  change_gear(edit yacht, today, 2, Gear { ..fenders(), name: "Μπαλόνια" })
  expect add_gear(edit yacht, today, Gear { ..fenders(), name: "ΜΠΑΛΌΝΙΑ" }) fails Refusal.same_name
  expect yacht.terms.inventory.map((_, gear) => gear.name) == ["Fenders", "Μπαλόνια"]
}

// Her crew has paid for one of her six fenders, which are line 1.
fn short_of_a_fender() -> Yacht {
  var thalassa = copy sample_fleet(today)[0]
  thalassa.sheet.skip_the_rest()
  come_back(edit thalassa, today)
  thalassa
}

// Adds six under this name, and returns their line and how many the log shows aboard.
fn add_six(edit yacht: Yacht, name: Str) -> (GearId, Int) {
  gear = Gear { ..fenders(), name }
  add_gear(edit yacht, today, gear)
  id = yacht.terms.inventory.keys().last() else panic("it was added")
  (id, count_on_record(yacht.log, id, gear))
}

fn remove_as_earlier_releases_did(edit yacht: Yacht, id: GearId) {
  var terms = copy yacht.terms
  terms.inventory.retain((other, _) => other != id)
  yacht.set_terms(terms)
}

test "short gear comes back under the name that it had when it was taken off" {
  var yacht = short_of_a_fender()
  change_gear(edit yacht, today, 1, Gear { ..fenders(), name: "Μπαλόνια" })
  remove_gear(edit yacht, 1)
  expect add_six(edit yacht, "Fenders") == (17, 6)
  expect add_six(edit yacht, "ΜΠΑΛΌΝΙΑ") == (1, 5)
}

test "gear that came back is new the next time, if it has been restocked" {
  var yacht = short_of_a_fender()
  remove_gear(edit yacht, 1)
  expect add_six(edit yacht, "Fenders") == (1, 5)
  yacht.restock(today, 1, 1)
  remove_gear(edit yacht, 1)
  expect add_six(edit yacht, "Fenders") == (17, 6)
}

test "a short line isn't hidden by another of its name that's taken off after it" {
  var yacht = short_of_a_fender()
  remove_gear(edit yacht, 1)
  change_gear(edit yacht, today, 16, Gear { ..fenders(), quantity: each(8, 9) })
  remove_gear(edit yacht, 16)
  expect add_six(edit yacht, "Fenders") == (1, 5)
}

test "short gear that an earlier release took off comes back short too" {
  var yacht = short_of_a_fender()
  remove_as_earlier_releases_did(edit yacht, 1)
  expect add_six(edit yacht, "fenders") == (1, 5)
}

test "but not if that release has already added it again" {
  var yacht = short_of_a_fender()
  remove_as_earlier_releases_did(edit yacht, 1)
  var terms = copy yacht.terms
  id = terms.add_gear(fenders())
  yacht.set_terms(terms)
  yacht.restock(today, id, 6)
  remove_gear(edit yacht, id)
  expect add_six(edit yacht, "Fenders") == (18, 6)
}

test "a half-done departure is asked about gear that comes back, and keeps a count of it" {
  var yacht = short_of_a_fender()
  was_counted = each(false, true)
  if was_counted { set_count(edit yacht, :on_deck, 1, 4) }
  remove_gear(edit yacht, 1)
  set_count(edit yacht, :on_deck, 3, 0)
  _ = add_six(edit yacht, "Fenders")
  expect not yacht.sheet.has_opened(:on_deck)
  lockers_as_expected(edit yacht)
  expect [1, 3].map(id => yacht.sheet.count_aboard(id)) == [if was_counted { 4 } else { 5 }, 0]
}
