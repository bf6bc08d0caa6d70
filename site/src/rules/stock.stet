// How much of a line of gear is aboard. Her log gives two counts.
//
// The count *on record* comes from searches of every locker that could hold the gear, and from
// restocks. If it's too low the gear is *short*, and no later crew can be charged for that.
//
// The count *to list* also leaves out what's *unfound*: looked for where it was last seen, and
// found nowhere, while a locker that could hold it stayed shut.
import ./gear { Count, Gear, GearId, Locker, Quantity }
import ./log { Entry, Inspection, LaterCheck, fewest_on_record, later_checks }

// Like the count to list, this is at most the number that she should carry.
pub fn count_on_record(log: [Entry], id: GearId, gear: Gear) -> Count {
  (fewest_on_record(log, id) else gear.quantity).clamp(0, gear.quantity)
}

// How many a checker is told to expect.
pub fn count_to_list(log: [Entry], id: GearId, gear: Gear) -> Count {
  on_record = count_on_record(log, id, gear)
  min(on_record, last_seen_in_all(log, id) else on_record)
}

// Whether the log shows fewer than she carries, or than she carried at this gear's last inspection
// or at any restock since.
pub fn is_short(log: [Entry], id: GearId, carried: Quantity) -> Bool {
  claim result
    == (fewest_on_record(log, id) is some(aboard)
      and (aboard < carried or any at in 0..log.size {
        log[at].carried(id) is some(then)
          and aboard < then
          and every later in at + 1..log.size { log[later].listing(id) is none }
      }))

  aboard = fewest_on_record(log, id) else return false
  aboard < carried or lately_carried_more(log, id, aboard)
}

// This goes by the log, so lowering the number that she carries doesn't hide a loss.
fn lately_carried_more(log: [Entry], id: GearId, aboard: Int) -> Bool {
  for entry in reverse log {
    if entry.carried(id) is some(then) and aboard < then { return true }
    if entry.listing(id) is not none { break }
  }

  false
}

// The difference between the two counts, for each line that has any. This is what the screens show.
// It goes by `inventory`, so gear isn't called unfound once she no longer carries that many.
pub fn unfound_gear(log: [Entry], inventory: Map<GearId, Gear>) -> Map<GearId, Int> {
  var unfound = Map<GearId, Int>()
  for id, gear in inventory {
    seen = last_seen_in_all(log, id) else continue

    // Her log asks this at every entry, and the count on record takes a pass over all of them.
    if seen >= gear.quantity { continue }
    count = count_on_record(log, id, gear) - seen
    if count > 0 { unfound[id] = count }
  }

  unfound
}

// This is what an edit asks. It goes by the number that the log says she carried, and so can differ
// from unfound_gear. If 4 of 6 were found and her number is lowered to 4, the screens show none as
// unfound. But this still holds, so that raising the number again logs nothing as put aboard.
pub fn is_unfound_despite_edits(log: [Entry], id: GearId) -> Bool {
  seen = last_seen_in_all(log, id) else return false
  seen < (fewest_on_record(log, id) else seen + 1) and lately_carried_more(log, id, seen)
}

// How many pieces were seen when they were last looked for, or have been restocked since. It's none
// if no inspection has listed this gear.
fn last_seen_in_all(log: [Entry], id: GearId) -> Int? {
  recent = log[log.find_last_where(entry => leaves_none_hidden(entry, id)) else 0..]
  checks = later_checks(recent)
  var last_seen: Whereabouts? = none, restocked = 0
  for entry in recent {
    restocked += entry.restocked(id)
    :inspection(signed) = entry.event else continue
    gear = signed.inventory.get(id) else continue

    // Gear starts out where it's kept, and that's where a restock goes.
    var before = last_seen else Whereabouts()
    before.get_or_insert(gear.home, 0) += if last_seen is none { gear.quantity } else { restocked }
    (last_seen, restocked) = (after_inspection(before, signed, checks, id, gear), 0)
  }

  (try last_seen).values().sum() + restocked
}

// Nothing before such an inspection says where this gear is.
fn leaves_none_hidden(entry: Entry, id: GearId) -> Bool {
  :inspection(signed) = entry.event else return false
  gear = signed.inventory.get(id) else return false
  signed.survey.count_aboard(id) >= gear.quantity
    or Locker.all.all(locker => signed.survey.has_opened(locker))
}

// How many pieces were last seen in each locker.
type Whereabouts = Map<Locker, Int>

// Pieces stay where they were last seen if nobody looked there, unless they've turned up elsewhere.
fn after_inspection(
  before: Whereabouts,
  signed: Inspection,
  checks: [LaterCheck],
  id: GearId,
  gear: Gear,
) -> Whereabouts {
  // A departure lists stray gear where it's kept, so it only looks for it by opening that locker.
  is_search = signed.occasion != :departure or signed.survey.has_opened(gear.home)
  var unseen = max(0, min(before.values().sum(), gear.quantity) - signed.count_aboard(id, checks))
  var after = Whereabouts()
  for locker in Locker.all {
    survey = signed.witness(:locker(locker), checks)
    (was, found) = (before.get(locker) else 0, survey.count_in(locker, id))
    left = if is_search and survey.has_opened(locker) { 0 } else { (was - found).clamp(0, unseen) }
    after[locker] = found + left
    unseen -= left
  }

  after
}
