// Gear that was looked for where it was last seen, and found nowhere. While a locker that could
// hold it stays shut, that isn't a shortage on record. But it isn't listed as aboard either.
import ./gear { Count, Gear, GearId, Locker }
import ./log { Entry, Inspection, LaterCheck, fewest_on_record, later_checks }

// How many the log shows to be aboard, up to the number that she should carry.
pub fn stock_in(log: [Entry], id: GearId, gear: Gear) -> Count {
  (fewest_on_record(log, id) else gear.quantity).clamp(0, gear.quantity)
}

// How many a checker is told to expect: her stock, less what's unfound.
pub fn count_to_list(log: [Entry], id: GearId, gear: Gear) -> Count {
  stock = stock_in(log, id, gear)
  min(stock, accounted_for(log, id) else stock)
}

// How many are unfound of each line that has any.
pub fn unfound_gear(log: [Entry], inventory: Map<GearId, Gear>) -> Map<GearId, Int> {
  var unfound = Map<GearId, Int>()
  for id, gear in inventory {
    aboard = accounted_for(log, id) else continue

    // Her log asks this at every entry, and reading her stock takes a pass over all of them.
    if aboard >= gear.quantity { continue }
    count = stock_in(log, id, gear) - aboard
    if count > 0 { unfound[id] = count }
  }

  unfound
}

// How many pieces were seen when they were last looked for, or have been restocked since. It's none
// if no inspection has listed this gear.
pub fn accounted_for(log: [Entry], id: GearId) -> Int? {
  recent = log[log.find_last_where(entry => leaves_none_hidden(entry, id)) else 0..]
  checks = later_checks(recent)
  var last_seen: Whereabouts? = none, restocked = 0
  for entry in recent {
    restocked += entry.restocked(id)
    :inspection(signed) = entry.event else continue
    gear = signed.inventory.get(id) else continue

    // Gear starts out where it's kept, and that's where a restock goes.
    var before = last_seen else Whereabouts()
    before.get_or_insert(gear.home, 0) += if last_seen is none { gear.quantity } else { restocked }
    (last_seen, restocked) = (after_inspection(before, signed, checks, id, gear), 0)
  }

  (try last_seen).values().sum() + restocked
}

// Nothing before such an inspection says where this gear is.
fn leaves_none_hidden(entry: Entry, id: GearId) -> Bool {
  :inspection(signed) = entry.event else return false
  gear = signed.inventory.get(id) else return false
  signed.survey.count_aboard(id) >= gear.quantity
    or Locker.all.all(locker => signed.survey.has_opened(locker))
}

// How many pieces were last seen in each locker.
type Whereabouts = Map<Locker, Int>

// Pieces stay where they were last seen if nobody looked there, unless they've turned up elsewhere.
fn after_inspection(
  before: Whereabouts,
  signed: Inspection,
  checks: [LaterCheck],
  id: GearId,
  gear: Gear,
) -> Whereabouts {
  // A departure lists stray gear where it's kept, so it only looks for it by opening that locker.
  is_search = signed.occasion != :departure or signed.survey.has_opened(gear.home)
  var unseen = max(0, min(before.values().sum(), gear.quantity) - signed.count_aboard(id, checks))
  var after = Whereabouts()
  for locker in Locker.all {
    survey = signed.witness(:locker(locker), checks)
    (was, found) = (before.get(locker) else 0, survey.count_in(locker, id))
    left = if is_search and survey.has_opened(locker) { 0 } else { (was - found).clamp(0, unseen) }
    after[locker] = found + left
    unseen -= left
  }

  after
}
