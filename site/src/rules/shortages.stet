// Which gear an edit of the inventory mustn't log as put aboard, even if it has been taken off.
// Otherwise the next crew could pay for what was gone before they left.
import time
import ./gear { Gear, GearId, Quantity }
import ./log { Entry, fewest_on_record }
import ./stock { is_short, is_unfound_despite_edits }
import ./terms { is_same_name }
import ./yacht { Yacht }

// Why some of a line's pieces aren't aboard, or may not be.
pub type Lack = awaits_check | unfound | short(aboard: Int)

// The first of those reasons that applies, for gear of which she `carried` that many.
pub fn lack_of(yacht: Yacht, today: time.Date, id: GearId, carried: Quantity) -> Lack? {
  claim (result is not none) == (is_short(yacht.log, id, carried) or is_in_doubt(yacht, today, id))

  if awaits_check(yacht, today, id) { return :awaits_check }
  if is_unfound_despite_edits(yacht.log, id) { return :unfound }
  if is_short(yacht.log, id, carried) { :short(try fewest_on_record(yacht.log, id)) } else { none }
}

// Gear in doubt may be gone, though the log needn't show it short.
pub fn is_in_doubt(yacht: Yacht, today: time.Date, id: GearId) -> Bool {
  awaits_check(yacht, today, id) or is_unfound_despite_edits(yacht.log, id)
}

// Whether her last return didn't see all of this gear, and a later check could still show it to be
// missing.
fn awaits_check(yacht: Yacht, today: time.Date, id: GearId) -> Bool {
  statement = yacht.statements.last() else return false
  judged = yacht.last_return() else return false
  gear = judged.terms.inventory.get(id) else return false
  judged.back.count_aboard(id) < gear.quantity
    and not judged.back.has_searched_for(gear)
    and not statement.is_overdue(today)
}

// A line that was taken off, and why it comes back as it was when its name is added again.
pub data Comeback { id: GearId, lack: Lack }

// The line that gear of this name would bring back: one that was taken off, and is short or in
// doubt.
pub fn line_to_bring_back(yacht: Yacht, today: time.Date, name: Str) -> Comeback? {
  claim if result?.id is some(id) {
    not yacht.terms.inventory.has(id)
      and former_lines(yacht).get(id) is some(gear)
      and is_same_name(gear.name, name)
      and (is_short(yacht.log, id, gear.quantity) or is_in_doubt(yacht, today, id))
  }

  claim if short_line_named(yacht, name) is some(id) { result?.id == id }
  claim every id, gear in former_lines(yacht) {
    if is_same_name(gear.name, name) and is_in_doubt(yacht, today, id) { result is not none }
  }

  lines = former_lines(yacht)
  id = short_line_named(yacht, name) else try lines.keys()
    .first_where(it => is_same_name(lines[it].name, name) and is_in_doubt(yacht, today, it))
  Comeback { id, lack: try lack_of(yacht, today, id, lines[id].quantity) }
}

// Of several, it's the one with the fewest, so that no crew answers for another's loss.
fn short_line_named(yacht: Yacht, name: Str) -> GearId? {
  claim if result is some(id) {
    not yacht.terms.inventory.has(id)
      and former_lines(yacht).get(id) is some(gear)
      and is_same_name(gear.name, name)
      and is_short(yacht.log, id, gear.quantity)
  }

  claim every id, gear in former_lines(yacht) {
    if is_same_name(gear.name, name) and is_short(yacht.log, id, gear.quantity) {
      result is some(chosen) and has_no_more(yacht.log, chosen, id)
    }
  }

  var lines = former_lines(yacht)
  lines.retain(
    (id, gear) => is_same_name(gear.name, name) and is_short(yacht.log, id, gear.quantity)
  )
  lines.keys().min_by(id => fewest_on_record(yacht.log, id) else panic("short gear has a record"))
}

pub spec fn has_no_more(log: [Entry], id: GearId, other: GearId) -> Bool {
  fewest_on_record(log, id) is some(count)
    and fewest_on_record(log, other) is some(others)
    and count <= others
}

// The lines that are off the inventory, as each last stood.
fn former_lines(yacht: Yacht) -> Map<GearId, Gear> {
  claim every id, _ in result { not yacht.terms.inventory.has(id) }
  claim every id, gear in yacht.terms.taken_off {
    yacht.terms.inventory.has(id) or result.get(id) == gear
  }

  var lines = unlisted_in_log(yacht)
  for id, gear in yacht.terms.taken_off { lines[id] = gear }
  lines.retain((id, _) => not yacht.terms.inventory.has(id))
  lines
}

// Earlier releases didn't keep what they took off, so that's read from the inspections. They also
// added it again as a new line, which then took the old one's place.
fn unlisted_in_log(yacht: Yacht) -> Map<GearId, Gear> {
  var lines = Map<GearId, Gear>()
  for entry in yacht.log {
    match entry.event {
      :inspection(signed) => for id, gear in signed.inventory {
        if not yacht.terms.inventory.has(id) { lines[id] = gear }
      }
      :restock(added) =>
        lines.retain((id, gear) => id == added.id or not is_same_name(gear.name, added.name))
      :repair(_) | :later_check(_) | :taken_back(_) => {}
    }
  }

  lines
}
