// Repairs of the sample yachts that are taken back.
import json
import ../expected { expected_grade }
import ../helpers { day, sign_later_check }
import ../parts { Grade }
import ../sample { come_back, finish_sheet, leave, sample_fleet }

const saturday = day("2027-03-01")
const patch = Repair { part: :port_quarter, is_renewal: false, note: "" }
const renewal = Repair { ..patch, is_renewal: true }
const keel_patch = Repair { ..patch, part: :keel }

fn kalypso() -> Yacht { sample_fleet(saturday)[2] }

// Returns its place in the log.
fn Yacht.log_repair(edit self, repair: Repair) -> Size {
  @repair(saturday, repair)
  @log.size - 1
}

fn Yacht.undo(edit self, at: Size, shown: Repair, today: time.Date = saturday) {
  @take_back(today, at, shown, "Wrong yacht", "Nikos")
  expect json.decode<Yacht>(json.encode(self)) == self
}

// This departure sees nothing wrong with her port quarter.
fn Yacht.send_out(edit self) {
  @sheet.parts[:port_quarter] = :seen(:sound)
  leave(edit self, saturday, "Jo")
}

fn Yacht.week_ending(edit self, port_quarter: Grade) -> Statement {
  @send_out()
  @sheet.parts[:port_quarter] = :seen(port_quarter)
  come_back(edit self, saturday)
}

test "the next crew's statement is the one that they'd have had with no repair logged" {
  var yacht = kalypso(), untouched = kalypso()
  repair = each(patch, renewal)
  yacht.undo(yacht.log_repair(repair), repair)
  grade = Grade.all[each(0..5)]
  statement = yacht.week_ending(grade)
  expect statement == untouched.week_ending(grade)
  expect statement.settlement().refund == if grade == :severe { 1308.80 } else { 2000 }
}

test "a repair that wasn't taken back, or was logged again, counts" {
  var yacht = kalypso()
  at = yacht.log_repair(patch)
  if each(false, true) {
    yacht.undo(at, patch)
    _ = yacht.log_repair(patch)
  }

  expect yacht.week_ending(:moderate).settlement().charged == 460.80
}

test "a renewed part has its former age again, whichever repair came first" {
  var yacht = kalypso()
  is_patched_first = each(false, true)
  if is_patched_first { _ = yacht.log_repair(patch) }
  at = yacht.log_repair(renewal)
  expect yacht.charge_for_light() == 240
  yacht.undo(at, renewal)
  if not is_patched_first { _ = yacht.log_repair(patch) }
  expect yacht.charge_for_light() == 172.80
}

fn Yacht.charge_for_light(self) -> Amount {
  var yacht = copy self
  yacht.week_ending(:light).settlement().charged
}

test "two repairs of one part are taken back in either order, and each only once" {
  var yacht = kalypso()
  both = [yacht.log_repair(patch), yacht.log_repair(patch)]
  first = each(0, 1)
  yacht.undo(both[first], patch)
  expect yacht.undo(both[first], patch) fails Refusal.already_taken_back
  expect expected_grade(yacht, :port_quarter) == :sound
  yacht.undo(both[1 - first], patch)
  expect expected_grade(yacht, :port_quarter) == :moderate
}

test "it takes a reason and a name, and ends with her next departure" {
  var yacht = kalypso()
  at = yacht.log_repair(patch)
  was = copy yacht
  expect yacht.take_back(saturday, at, patch, " ", "Nikos") fails Refusal.taking_back_unexplained
  expect yacht.take_back(
    saturday,
    at,
    patch,
    "Wrong yacht",
    "",
  ) fails Refusal.taking_back_unexplained
  expect yacht == was
  yacht.send_out()
  expect yacht.undo(at, patch) fails Refusal.repair_stands
  come_back(edit yacht, saturday)
  expect yacht.undo(at, patch) fails Refusal.repair_stands
}

test "nothing but the repair that was shown is taken back" {
  var yacht = kalypso()
  yacht.restock(saturday, 2, 1)
  _ = yacht.log_repair(keel_patch)
  expect yacht.undo(each(0..=4), patch) fails Refusal.unknown_repair
}

test "a yacht that has never been out can have a repair taken back" {
  var yacht = Yacht("Argo", "", kalypso().terms)
  yacht.undo(yacht.log_repair(renewal), renewal)
  expect not yacht.log[0].renews(:port_quarter)
}

test "a half-done departure check loses that part's answer and note, and no other" {
  var yacht = kalypso()
  at = yacht.log_repair(patch)
  finish_sheet(edit yacht)
  (yacht.sheet.notes[:port_quarter], yacht.sheet.notes[:keel]) = ("Like new", "Weedy")
  yacht.undo(at, patch)
  expect yacht.sheet.checks_done() == 26 and not yacht.sheet.parts.has(:port_quarter)
  expect yacht.sheet.notes.keys() == [:keel]
}

fn back_with_no_diver(hold: Amount) -> Yacht {
  var yacht = sample_fleet(saturday)[1]
  yacht.sheet.parts[:keel] = :skipped(:no_diver)
  if hold > 0 { yacht.hold(:part(:keel), hold) }
  come_back(edit yacht, saturday)
  yacht
}

test "a later check can be made again, but a hold that was released stays released" {
  var yacht = back_with_no_diver(each(Amount.units(0), 1000))
  at = yacht.log_repair(keel_patch)
  statements = copy yacht.statements
  expect yacht.left_to_check(1, saturday).is_empty()
  yacht.undo(at, keel_patch)
  expect yacht.left_to_check(1, saturday) == [:part(:keel)] and yacht.statements == statements
  yacht.later_sheet.parts[:keel] = :seen(:light)
  sign_later_check(edit yacht, saturday)
  expect expected_grade(yacht, :keel) == :light
  expect yacht.statements[1].settlement().refund == 3000
}

test "taking a repair back adds nothing to the seven days" {
  var yacht = back_with_no_diver(0)
  (today, left) = each((day("2027-03-08"), 1), (day("2027-03-09"), 0))
  yacht.undo(yacht.log_repair(keel_patch), keel_patch, today: today)
  expect yacht.left_to_check(1, today).size == left
}

test "a saved yacht isn't read if a repair that a crew was charged after is marked as taken back" {
  var yacht = kalypso()
  _ = yacht.log_repair(patch)
  _ = yacht.week_ending(:moderate)
  logged = `{"repair":{"part":"port_quarter","is_renewal":false,"note":""}`
  marked = `{"taken_back":` + logged + `,"day":"2027-03-01","reason":"Oops","taken_back_by":"Jo"}`
  expect json.try_decode<Yacht>(json.encode(yacht).replace(logged, marked)) is none

  // The same edit contradicts nothing before she has left.
  yacht = kalypso()
  _ = yacht.log_repair(patch)
  edited = json.decode<Yacht>(json.encode(yacht).replace(logged, marked))
  expect expected_grade(edited, :port_quarter) == :moderate
}
