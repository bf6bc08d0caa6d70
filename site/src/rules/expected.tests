import ./gear { Gear }
import ./helpers { day, fender_id, fenders, fenders_in, new_yacht }
import ./log { Repair }
import ./refit { add_gear, change_gear }
import ./sample { leave }
import ./survey { Survey }

fn gone_with(departure: Survey) -> Yacht {
  var yacht = new_yacht()
  yacht.sheet = departure
  yacht.sheet.skip_the_rest()

  // She can't leave with a count mistyped.
  for field in yacht.miscounts() { set_count(edit yacht, field.locker, field.id, 1) }
  leave(edit yacht, day("2026-06-06"), "Jo")
  yacht
}

fn fenders_expected(yacht: Yacht) -> List<Int> {
  [Locker.on_deck, :cabins].map(locker => expected_contents(yacht, locker).get(fender_id) else 0)
}

test "gear is expected where it was at departure, or else where it belongs" {
  expect fenders_expected(new_yacht()) == [6, 0]
  expect fenders_expected(gone_with(fenders_in([(:on_deck, 3), (:cabins, 2)]))) == [3, 2]
  expect fenders_expected(gone_with(fenders_in([(:cabins, 2)], shut: [:on_deck]))) == [4, 2]
}

test "marking the rest as before keeps the answers that were given" {
  var yacht = gone_with(fenders_in([(:on_deck, 6)]))
  yacht.sheet.parts[:keel] = :skipped(:no_diver)
  set_count(edit yacht, :on_deck, fender_id, 4)
  parts_as_expected(edit yacht)
  lockers_as_expected(edit yacht)
  expect yacht.sheet.checks_done() == 26
  expect yacht.sheet.grade(:keel) is none and yacht.sheet.count_aboard(fender_id) == 4
}

test "a return that's marked as before costs nothing" (departure: Survey) {
  var yacht = gone_with(departure)
  parts_as_expected(edit yacht)
  lockers_as_expected(edit yacht)
  expect yacht.draft(day("2026-06-13"))?.settlement().refund == 2000
}

type Few = Int where 0 <= it <= 4

test "at a departure, the rest as listed adds only the gear that hasn't been found yet" (
  finds: List<(Locker, Few)>,
  taken_back: List<Locker>,
) {
  var yacht = new_yacht()
  for (locker, count) in finds { set_count(edit yacht, locker, fender_id, count) }
  found = yacht.sheet.count_aboard(fender_id)
  is_home_counted = yacht.sheet.has_opened(:on_deck)
  for locker in taken_back { skip_locker(edit yacht, locker, none) }
  lockers_as_expected(edit yacht)
  expect yacht.sheet.count_aboard(fender_id) == if is_home_counted { found } else { max(found, 6) }
}

// There are two lockers and two lines of gear to begin with, so that the steps often overlap.
type Place = Locker where it is :on_deck | :cabins
type Listed = Int where 1 <= it <= 2

type Step =
  | enter(Place, Listed, Few)
  | confirm_the_rest
  | skip(Place, Obstacle?)
  | repair
  | restock(Listed)
  | add(Place)
  | change(Listed, home: Place, extra: Few)

test "a count that's been entered is shown until it's changed, or that gear is restocked there" (
  steps: List<Step>,
) {
  today = day("2026-06-06")
  var yacht = new_yacht()
  add_gear(edit yacht, today, Gear { ..fenders(), name: "Paddles" })
  var entered = Map<(Locker, GearId), Int>()
  for at, step in steps {
    logged = copy yacht.log.size
    match step {
      :enter(place, id, count) => {
        set_count(edit yacht, place, id, count)
        entered[(place, id)] = count
      }
      :confirm_the_rest => lockers_as_expected(edit yacht)
      :skip(place, reason) => skip_locker(edit yacht, place, reason)
      :repair => yacht.repair(today, Repair { part: :keel, is_renewal: false, note: "" })
      :restock(id) => yacht.restock(today, id, 1)
      :add(place) =>
        add_gear(edit yacht, today, Gear { ..fenders(), name: "Spare {at}", home: place })
      :change(id, home, extra) => {
        gear = Gear { ..yacht.terms.inventory[id], home, quantity: 6 + extra }
        change_gear(edit yacht, today, id, gear)
      }
    }

    if yacht.log.get(logged)?.event is some(:restock(added)) {
      _ = entered.swap_remove((yacht.terms.inventory[added.id].home, added.id))
    }

    for (locker, id), count in entered { expect shown_contents(yacht, locker).get(id) == count }
  }
}
