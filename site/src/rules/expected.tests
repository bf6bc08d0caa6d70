import ./helpers { day, example_terms, fender_id, fenders_in, signers }
import ./survey { Survey }

fn gone_with(departure: Survey) -> Yacht {
  var yacht = Yacht("Thalassa", "Oceanis 40", example_terms())
  yacht.sheet = departure
  yacht.sheet.skip_the_rest()
  yacht.sign_out(day("2026-06-06"), signers(), 2000)
  yacht
}

fn fenders_expected(yacht: Yacht) -> List<Int> {
  [Locker.on_deck, :cabins].map(locker => expected_contents(yacht, locker).get(fender_id) else 0)
}

test "gear is expected where it was at departure, or else where it belongs" {
  expect fenders_expected(Yacht("Thalassa", "Oceanis 40", example_terms())) == [6, 0]
  expect fenders_expected(gone_with(fenders_in([(:on_deck, 3), (:cabins, 2)]))) == [3, 2]
  expect fenders_expected(gone_with(fenders_in([(:cabins, 2)], shut: [:on_deck]))) == [4, 2]
}

test "marking the rest as before keeps the answers that were given" {
  var yacht = gone_with(fenders_in([(:on_deck, 6)]))
  yacht.sheet.parts[:keel] = :skipped(:no_diver)
  set_count(edit yacht, :on_deck, fender_id, 4)
  parts_as_expected(edit yacht)
  lockers_as_expected(edit yacht)
  expect yacht.sheet.checks_done() == 26
  expect yacht.sheet.grade(:keel) is none and yacht.sheet.count_aboard(fender_id) == 4
}

test "a return that's marked as before costs nothing" (departure: Survey) {
  var yacht = gone_with(departure)
  parts_as_expected(edit yacht)
  lockers_as_expected(edit yacht)
  expect yacht.draft(day("2026-06-13"))?.settlement().refund == 2000
}

type Few = Int where 0 <= it <= 4

test "at a departure, the rest as listed adds only the gear that hasn't been found yet" (
  finds: List<(Locker, Few)>,
) {
  var yacht = Yacht("Thalassa", "Oceanis 40", example_terms())
  for (locker, count) in finds { set_count(edit yacht, locker, fender_id, count) }
  found = yacht.sheet.count_aboard(fender_id)
  is_home_counted = yacht.sheet.has_opened(:on_deck)
  lockers_as_expected(edit yacht)
  expect yacht.sheet.count_aboard(fender_id) == if is_home_counted { found } else { max(found, 6) }
}
