// Which gear is short, whether it's on the inventory or has been taken off.
import time
import ./gear { Gear, GearId, Quantity }
import ./log { Entry, fewest_on_record }
import ./terms { is_same_name }
import ./unfound { accounted_for }
import ./yacht { Yacht }

// Whether the log shows fewer than she carries, or than she carried at this gear's last inspection
// or at any restock since.
pub fn is_short(log: [Entry], id: GearId, carried: Quantity) -> Bool {
  claim result
    == (fewest_on_record(log, id) is some(aboard)
      and (aboard < carried or any at in 0..log.size {
        log[at].carried(id) is some(then)
          and aboard < then
          and every later in at + 1..log.size { log[later].listing(id) is none }
      }))

  aboard = fewest_on_record(log, id) else return false
  aboard < carried or lately_carried_more(log, id, aboard)
}

// This goes by the log, so lowering the number that she carries doesn't hide a loss.
fn lately_carried_more(log: [Entry], id: GearId, aboard: Int) -> Bool {
  for entry in reverse log {
    if entry.carried(id) is some(then) and aboard < then { return true }
    if entry.listing(id) is not none { break }
  }

  false
}

// An edit treats such gear as short, or the next crew could pay for what was gone before they left.
pub fn is_in_doubt(yacht: Yacht, today: time.Date, id: GearId) -> Bool {
  awaits_check(yacht, today, id) or is_unfound(yacht.log, id)
}

// Whether some weren't where they were last seen, and haven't been found or restocked since.
pub fn is_unfound(log: [Entry], id: GearId) -> Bool {
  aboard = accounted_for(log, id) else return false
  aboard < (fewest_on_record(log, id) else aboard + 1) and lately_carried_more(log, id, aboard)
}

// Whether her last return didn't see all of this gear, and a later check could still show it to be
// missing.
pub fn awaits_check(yacht: Yacht, today: time.Date, id: GearId) -> Bool {
  statement = yacht.statements.last() else return false
  judged = yacht.last_return() else return false
  gear = judged.terms.inventory.get(id) else return false
  judged.back.count_aboard(id) < gear.quantity
    and not judged.back.has_searched_for(gear)
    and not statement.is_overdue(today)
}

// The line that gear of this name would bring back: one that was taken off, and is short or in
// doubt.
pub fn line_to_bring_back(yacht: Yacht, today: time.Date, name: Str) -> GearId? {
  claim if result is some(id) {
    not yacht.terms.inventory.has(id)
      and former_lines(yacht).get(id) is some(gear)
      and is_same_name(gear.name, name)
      and (is_short(yacht.log, id, gear.quantity) or is_in_doubt(yacht, today, id))
  }

  claim if short_line_named(yacht, name) is some(id) { result == id }
  claim every id, gear in former_lines(yacht) {
    if is_same_name(gear.name, name) and is_in_doubt(yacht, today, id) { result is not none }
  }

  if short_line_named(yacht, name) is some(id) { return id }
  lines = former_lines(yacht)
  lines.keys()
    .first_where(id => is_same_name(lines[id].name, name) and is_in_doubt(yacht, today, id))
}

// Of several, it's the one with the fewest, so that no crew answers for another's loss.
fn short_line_named(yacht: Yacht, name: Str) -> GearId? {
  claim if result is some(id) {
    not yacht.terms.inventory.has(id)
      and former_lines(yacht).get(id) is some(gear)
      and is_same_name(gear.name, name)
      and is_short(yacht.log, id, gear.quantity)
  }

  claim every id, gear in former_lines(yacht) {
    if is_same_name(gear.name, name) and is_short(yacht.log, id, gear.quantity) {
      result is some(chosen) and has_no_more(yacht.log, chosen, id)
    }
  }

  var lines = former_lines(yacht)
  lines.retain(
    (id, gear) => is_same_name(gear.name, name) and is_short(yacht.log, id, gear.quantity)
  )
  lines.keys().min_by(id => fewest_on_record(yacht.log, id) else panic("short gear has a record"))
}

pub spec fn has_no_more(log: [Entry], id: GearId, other: GearId) -> Bool {
  fewest_on_record(log, id) is some(count)
    and fewest_on_record(log, other) is some(others)
    and count <= others
}

// The lines that are off the inventory, as each last stood.
fn former_lines(yacht: Yacht) -> Map<GearId, Gear> {
  claim every id, _ in result { not yacht.terms.inventory.has(id) }
  claim every id, gear in yacht.terms.taken_off {
    yacht.terms.inventory.has(id) or result.get(id) == gear
  }

  var lines = unlisted_in_log(yacht)
  for id, gear in yacht.terms.taken_off { lines[id] = gear }
  lines.retain((id, _) => not yacht.terms.inventory.has(id))
  lines
}

// Earlier releases didn't keep what they took off, so that's read from the inspections. They also
// added it again as a new line, which then took the old one's place.
fn unlisted_in_log(yacht: Yacht) -> Map<GearId, Gear> {
  var lines = Map<GearId, Gear>()
  for entry in yacht.log {
    match entry.event {
      :inspection(signed) => for id, gear in signed.inventory {
        if not yacht.terms.inventory.has(id) { lines[id] = gear }
      }
      :restock(added) =>
        lines.retain((id, gear) => id == added.id or not is_same_name(gear.name, added.name))
      :repair(_) | :later_check(_) | :taken_back(_) => {}
    }
  }

  lines
}
