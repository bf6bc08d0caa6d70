// Later checks of the sample yachts, and the holds that they end.
import json
import ../expected { set_count, skip_locker }
import ../gear { Count, Gear, Locker }
import ../helpers { day }
import ../holds { offers }
import ../log { worst_on_record }
import ../parts { Grade, Part }
import ../refit { add_gear, change_gear, remove_gear }
import ../sample { come_back, finish_sheet, id_of, leave, sample_fleet }
import ../stock { count_on_record }
import ../usual_gear { UsualGear }

const march_1 = day("2027-03-01")

fn meltemi() -> Yacht { sample_fleet(march_1)[1] }

fn Yacht.offered(self) -> List<Text> {
  offers(@comparison() else panic("she's in port")).map(it => "{it.title} {it.amount}")
}

fn Yacht.find_in(edit self, locker: Locker, counts: [(UsualGear, Count)]) {
  @later_sheet.lockers[locker] = :seen(Map.of(counts, ((gear, count)) => (id_of(gear), count)))
}

fn Yacht.find(edit self, part: Part, grade: Grade) { @later_sheet.parts[part] = :seen(grade) }

// What's signed is what the form showed on the day of the handback.
fn Yacht.check(edit self, today: time.Date = march_1, checker: Str = "Nikos") {
  position = @statements.size - 1
  @sign_later_check(today, position, @signable_later_sheet(position, march_1), checker)
  expect json.decode<Yacht>(json.encode(self)) == self
}

fn split_of(statement: Statement) -> Text {
  split = statement.settlement()
  "{split.charged} {split.held} {split.refund}"
}

fn Yacht.figures(self) -> Text { split_of(@statements[@statements.size - 1]) }

fn Yacht.aboard(self, gear: UsualGear) -> Count {
  count_on_record(@log, id_of(gear), @terms.inventory[id_of(gear)])
}

fn with_keel_held() -> Yacht {
  var yacht = meltemi()
  yacht.sheet.parts[:keel] = :skipped(:no_diver)
  yacht.hold(:part(:keel), 1000)
  come_back(edit yacht, march_1)
  yacht
}

test "a loss is claimed up to its hold, the rest is released, and it's recorded once" {
  (grade, figures) = each(
    (Grade.light, "0.00 558.00 2442.00"),
    (Grade.moderate, "0.00 1000.00 2000.00"),
    (Grade.wear, "0.00 0.00 3000.00"),
  )

  var yacht = with_keel_held()
  expect yacht.check() fails Refusal.later_check_empty
  yacht.find(:keel, grade)
  expect yacht.check(checker: " ") fails Refusal.own_name_missing
  expect yacht.figures() == "0.00 1000.00 2000.00" and worst_on_record(yacht.log, :keel) == :sound
  yacht.check()
  expect yacht.figures() == figures and worst_on_record(yacht.log, :keel) == grade
  expect split_of(yacht.statements[1].as_signed()) == "0.00 1000.00 2000.00"
  yacht.find(:keel, :severe)
  expect yacht.check() fails Refusal.later_check_too_late
}

test "a claim is settled for no more than was claimed, and can then be lowered" {
  var yacht = with_keel_held()
  yacht.find(:keel, :moderate)
  yacht.check()
  line = yacht.statements[1].lines.size - 1
  expect yacht.lower(march_1, 1, line, 900, "Goodwill", "Nikos") fails Refusal.in_dispute
  expect yacht.agree(1, line, 1000.01) fails Refusal.more_than_claimed(1000)
  yacht.agree(1, line, 500)
  expect yacht.figures() == "500.00 0.00 2500.00"
  yacht.lower(march_1, 1, line, 400, "Goodwill", "Nikos")
  expect yacht.figures() == "400.00 0.00 2600.00"
}

test "gear is judged at that charter's prices, and the next crew doesn't pay for it" {
  var yacht = meltemi()
  set_count(edit yacht, :on_deck, id_of(:fenders), 5)
  set_count(edit yacht, :on_deck, id_of(:dinghy), 0)
  skip_locker(edit yacht, :anchor_locker, :jammed)
  finish_sheet(edit yacht)
  expect yacht.offered()
    == ["Fenders 40.70", "Dinghy 891.00", "Kedge anchor 218.40", "Long shore line 88.80"]
  for offer in offers(yacht.comparison() else panic("she's out")) {
    yacht.hold(offer.subject, offer.amount)
  }

  come_back(edit yacht, march_1)
  expect yacht.figures() == "0.00 1238.90 1761.10"

  // The hold would hide a rise in the price, so a fall is tried too.
  dinghy = Gear { ..yacht.terms.inventory[id_of(:dinghy)], price: each(2000, 100) }
  change_gear(edit yacht, march_1, id_of(:dinghy), dinghy)
  yacht.find_in(:anchor_locker, [(:kedge, 1), (:shore_line, 1), (:fenders, 1)])
  yacht.check()
  expect yacht.figures() == "0.00 891.00 2109.00"
  expect [yacht.aboard(:fenders), yacht.aboard(:dinghy)] == [6, 0]
  set_count(edit yacht, :on_deck, id_of(:dinghy), 1)
  leave(edit yacht, march_1, "Jo")
  set_count(edit yacht, :on_deck, id_of(:dinghy), 0)
  come_back(edit yacht, march_1)
  expect yacht.figures() == "0.00 0.00 3000.00"
  expect yacht.statements[1].settlement().disputed == 891
}

fn with_two_lockers_jammed() -> Yacht {
  var yacht = meltemi()
  set_count(edit yacht, :on_deck, id_of(:fenders), 5)
  for locker in [Locker.anchor_locker, :port_locker] { skip_locker(edit yacht, locker, :jammed) }
  yacht.sheet.fuel = :skipped(:faulty_gauge)
  expect yacht.offered() == ["Fuel 409.50"]
  yacht.hold(:gear(id_of(:fenders)), 40.70)
  yacht.hold(:fuel, 300)
  come_back(edit yacht, march_1)
  expect yacht.figures() == "0.00 340.70 2659.30"
  yacht
}

test "gear waits for every locker that could hold it, and with no hold nothing is claimed" {
  var yacht = with_two_lockers_jammed()
  yacht.find_in(:anchor_locker, [(:kedge, 1), (:shore_line, 1)])
  yacht.check()
  expect yacht.figures() == "0.00 340.70 2659.30"
  expect yacht.left_to_check(1, march_1) == [:locker(:port_locker), :gauge]
  yacht.find_in(:port_locker, [(:mooring_lines, 3), (:shore_cable, 1)])
  yacht.later_sheet.fuel = :seen(4)
  yacht.check()
  expect yacht.figures() == "0.00 245.45 2754.55"
  expect yacht.statements[1].lines
      .filter(it => it.is_found_later())
      .map(it => "{it.title} {it.claimed()}")
    == ["Fenders 40.70", "Fuel 204.75"]
  expect yacht.aboard(:mooring_lines) == 3
}

test "gear is decided as soon as it has all turned up" {
  var yacht = with_two_lockers_jammed()
  yacht.find_in(:anchor_locker, [(:kedge, 1), (:shore_line, 1), (:fenders, 1)])
  yacht.check()
  expect yacht.figures() == "0.00 300.00 2700.00"
}

test "nothing is held or claimed for what the departure didn't check, though it goes on record" {
  var yacht = copy sample_fleet(march_1)[0]
  yacht.sheet.parts[:keel] = :skipped(:no_diver)
  finish_sheet(edit yacht)
  expect yacht.offered() == ["Rudder and propeller 2132.00"]
  expect yacht.hold(:part(:keel), 0.01) fails Refusal.hold_over_limit
  yacht.hold(:part(:rudder), 2132)
  yacht.object(:part(:genoa), "It was already going.")
  come_back(edit yacht, march_1)
  expect yacht.figures() == "286.25 2213.75 0.00"
    and yacht.statements[2].settlement().awaiting == 1938.75
  expect yacht.statements[2].freed_by(none) == 1938.75
  yacht.agree(2, 0, 0)
  expect yacht.figures() == "286.25 2132.00 81.75"
  yacht.find(:rudder, :moderate)
  yacht.find(:keel, :severe)
  yacht.check()
  expect yacht.figures() == "286.25 852.80 1360.95"
  expect [worst_on_record(yacht.log, :rudder), worst_on_record(yacht.log, :keel)]
    == [:moderate, :severe]
}

test "the chance to check ends after the seventh day, at a departure, or with a repair" {
  var yacht = with_keel_held()
  yacht.find(:keel, :light)
  expect yacht.check(today: day("2027-03-09")) fails Refusal.later_check_too_late
  match each("in time", "departure", "repair") {
    "departure" => {
      expect leave(edit yacht, march_1, "Jo") fails Refusal.later_check_unsigned
      yacht.later_sheet.forget(:part(:keel))
      leave(edit yacht, march_1, "Jo")
      yacht.find(:keel, :light)
    }
    "repair" => yacht.repair(march_1, Repair { part: :keel, is_renewal: false, note: "" })
    else => {
      yacht.check(today: day("2027-03-08"))
      yacht.expire_holds(day("2027-03-09"))
      leave(edit yacht, march_1, "Jo")
      expect yacht.figures() == "0.00 558.00 2442.00"
      return
    }
  }

  expect yacht.check() fails Refusal.later_check_too_late
  expect yacht.figures() == "0.00 0.00 3000.00"
}

test "after a release by hand the check can still be made, and nothing is claimed" {
  var yacht = with_keel_held()
  yacht.release_by_hand(march_1, 1, :part(:keel), "Nikos")
  yacht.find(:keel, :severe)
  yacht.check()
  expect yacht.figures() == "0.00 0.00 3000.00" and worst_on_record(yacht.log, :keel) == :severe
}

test "a departure after the seventh day isn't given as the cause of a release" {
  var yacht = with_keel_held()
  leave(edit yacht, day("2027-03-20"), "Jo")
  [follow_up] = yacht.statements[1].follow_ups else panic("there's one release")
  expect follow_up.day == day("2027-03-09") and follow_up.act is :release(it) and it.cause == :time
}

// The mooring lines are in a jammed locker, and a fender has gone from the deck.
test "once it's too late to check, more gear is logged as put aboard again, unless it's unfound" {
  (today, lines) = each((day("2027-03-08"), 4), (day("2027-03-09"), 8))
  var yacht = with_two_lockers_jammed()
  for id in [id_of(:mooring_lines), id_of(:fenders)] {
    change_gear(edit yacht, today, id, Gear { ..yacht.terms.inventory[id], quantity: 8 })
  }

  expect [yacht.aboard(:mooring_lines), yacht.aboard(:fenders)] == [lines, 6]
}

// Fenders don't fit in the chart table, so the return charged for this one.
test "gear that turns up after it was charged for is pointed out, and its charge stays" {
  var yacht = meltemi()
  set_count(edit yacht, :on_deck, id_of(:fenders), 5)
  skip_locker(edit yacht, :chart_table, :jammed)
  come_back(edit yacht, march_1)
  yacht.find_in(:chart_table, [(:fenders, 1), (:binoculars, 1), (:radio, 1)])
  yacht.check()
  expect yacht.figures() == "40.70 0.00 2959.30" and yacht.aboard(:fenders) == 6
  expect yacht.statements[1].follow_ups[0].act is :check(report)
    and report.outcomes[0].seen == "6 of 6 found, which is more than when it was judged missing"
}

test "a half-done departure stops listing what a later check misses, however that gear was edited" {
  var yacht = with_two_lockers_jammed()
  finish_sheet(edit yacht)
  (id, kedge) = (id_of(:kedge), copy yacht.terms.inventory[id_of(:kedge)])
  is_taken_off = each(false, true)
  if is_taken_off {
    remove_gear(edit yacht, id)
  } else {
    change_gear(edit yacht, march_1, id, Gear { ..kedge, home: :on_deck })
  }

  yacht.find_in(:anchor_locker, [(:kedge, 0), (:shore_line, 1)])
  yacht.check()
  if is_taken_off { add_gear(edit yacht, march_1, kedge) }
  finish_sheet(edit yacht)
  expect yacht.sheet.count_aboard(id) == 0
}
