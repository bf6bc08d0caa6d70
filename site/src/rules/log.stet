// A yacht's log of signed inspections and repairs, and what it says about her condition.
import time
import ./gear { Gear, GearId, Locker, Quantity }
import ./ink { Ink }
import ./parts { Grade, Part, worse_of }
import ./survey { Spot, Survey, all_spots }

// A return has the position of its deposit statement in the yacht's list of them.
pub type Occasion = departure | handback(statement: Size)

// Who put their names to an inspection. `ink` is the skipper's signature, if they drew one.
pub data Signers { checker: Text, skipper: Text, ink: Ink = [] }

pub fn Signers.are_named(self) -> Bool { not @checker.is_blank() and not @skipper.is_blank() }

// `inventory` is the list that the gear was counted against, as it stood that day.
pub data Inspection {
  occasion: Occasion,
  survey: Survey,
  inventory: Map<GearId, Gear>,
  signers: Signers,
}

// Any repair leaves the part sound. A renewal also starts its age again.
pub data Repair { part: Part, is_renewal: Bool, note: Text }

// A repair that was logged by mistake. `day` is when it was taken back.
pub data TakenBack { repair: Repair, day: time.Date, reason: Text, taken_back_by: Text }

// The gear's name and the number that she carried are kept, because either may later be changed.
// Earlier releases didn't keep the number.
pub data Restock { id: GearId, name: Text, count: Quantity, carried: Quantity? = none }

// A signed later check of what a return couldn't examine. `statement` is that return's.
pub data LaterCheck { statement: Size, checker: Text, found: Survey }

// A repair that has been taken back keeps its place in the log, and says nothing about her.
pub type Event =
  | inspection(Inspection)
  | repair(Repair)
  | restock(Restock)
  | later_check(LaterCheck)
  | taken_back(TakenBack)

// The rules go by an entry's place in the log and not by its day, since a return, a repair and the
// next departure all happen on one Saturday.
pub data Entry { day: time.Date, event: Event }

pub fn Entry.is_departure(self) -> Bool {
  @event is :inspection(Inspection { occasion: :departure, .. })
}

// The position of the statement that was signed with this entry, if it's a return.
pub fn Entry.statement(self) -> Size? {
  if @event is :inspection(Inspection { occasion: :handback(position), .. }) {
    position
  } else {
    none
  }
}

pub fn later_checks(log: [Entry]) -> List<LaterCheck> {
  log.filter_map(entry => if entry.event is :later_check(check) { check } else { none })
}

// The survey that saw this spot: the inspection's own, or else that of one of its later checks.
pub fn Inspection.witness(self, spot: Spot, checks: [LaterCheck]) -> read Survey {
  claim if @survey.has_seen(spot) or not result.has_seen(spot) { identical(result, @survey) }
  claim result.has_seen(spot)
    == (@survey.has_seen(spot) or any check in checks { @is_seen_by(check, spot) })
  claim identical(result, @survey)
    or any check in checks { @is_seen_by(check, spot) and identical(result, check.found) }

  if @survey.has_seen(spot) { return @survey }
  at = checks.find_where(check => @is_seen_by(check, spot)) else return @survey
  checks[at].found
}

fn Inspection.is_seen_by(self, check: LaterCheck, spot: Spot) -> Bool {
  @occasion == :handback(check.statement) and check.found.has_seen(spot)
}

// How many were seen in all the lockers together, by an inspection and its later checks.
pub fn Inspection.count_aboard(self, id: GearId, checks: [LaterCheck]) -> Int {
  Locker.all.sum(locker => @witness(:locker(locker), checks).count_in(locker, id))
}

// An inspection's survey, as if it had seen whatever its later checks did.
pub fn Inspection.as_seen(self, checks: [LaterCheck]) -> Survey {
  claim every spot: Spot { result.agrees_with(@witness(spot, checks), spot) }
  claim if not checks.any(check => @occasion == :handback(check.statement)) {
    identical(result, @survey)
  }

  var seen = copy @survey
  spots = all_spots()
  for at, spot in spots {
    invariant every it: Spot {
      if spots[..at].has(it) {
        seen.agrees_with(@witness(it, checks), it)
      } else {
        seen.agrees_with(@survey, it)
      }
    }

    invariant if not checks.any(check => @occasion == :handback(check.statement)) {
      identical(seen, @survey)
    }

    seen.fill_in_from(@witness(spot, checks), spot)
  }

  seen
}

pub fn Entry.grade(self, part: Part) -> Grade? {
  claim match @event {
    :inspection(signed) => result == signed.survey.grade(part)
    :later_check(check) => result == check.found.grade(part)
    :repair(_) | :restock(_) | :taken_back(_) => result is none
  }

  if @event is :later_check(check) { return check.found.grade(part) }
  if @event is :inspection(inspection) { inspection.survey.grade(part) } else { none }
}

pub fn Entry.repairs(self, part: Part) -> Bool {
  claim match @event {
    :repair(done) => result == (done.part == part)
    :inspection(_) | :restock(_) | :later_check(_) | :taken_back(_) => not result
  }

  @event is :repair(repair) and repair.part == part
}

pub fn Entry.renews(self, part: Part) -> Bool {
  claim result == (@repairs(part) and @event is :repair(Repair { is_renewal: true, .. }))

  @event is :repair(repair) and repair.part == part and repair.is_renewal
}

// How many an inspection found, if it looked everywhere that they could be. That goes by the gear
// as it was listed that day, so that no later edit can unmake a shortage. Nobody looked for gear
// that wasn't listed. What later `checks` found is counted here, at their return, so that a restock
// between the two is added to it.
pub fn Entry.full_count(self, id: GearId, checks: [LaterCheck]) -> Int? {
  claim match @event {
    :inspection(signed) => {
      was_searched_for = signed.inventory.get(id) is some(gear) and every locker: Locker {
        if gear.fits_in(locker) { signed.witness(:locker(locker), checks).has_opened(locker) }
      }

      if was_searched_for { result == signed.count_aboard(id, checks) } else { result is none }
    }
    :repair(_) | :restock(_) | :later_check(_) | :taken_back(_) => result is none
  }

  :inspection(signed) = @event else return none
  gear = try @listing(id)

  // Most inspections have no later check, and this is run on the whole log at every tap.
  if not (signed.occasion is :handback(number) and checks.any(check => check.statement == number)) {
    prove every locker: Locker {
      identical(signed.witness(:locker(locker), checks), signed.survey)
    }

    prove signed.count_aboard(id, checks) == signed.survey.count_aboard(id)
    return if signed.survey.has_searched_for(gear) { signed.survey.count_aboard(id) } else { none }
  }

  is_any_shut = Locker.all.any(locker => {
    gear.fits_in(locker) and not signed.witness(:locker(locker), checks).has_opened(locker)
  })

  if is_any_shut { none } else { signed.count_aboard(id, checks) }
}

// The gear as an inspection listed it.
pub fn Entry.listing(self, id: GearId) -> read Gear? {
  claim match @event {
    :inspection(signed) => result == signed.inventory.get(id)
    :repair(_) | :restock(_) | :later_check(_) | :taken_back(_) => result is none
  }

  if @event is :inspection(signed) { signed.inventory.get(id) } else { none }
}

// How many of this gear she was meant to have that day, if the entry says.
pub fn Entry.carried(self, id: GearId) -> Quantity? {
  claim match @event {
    :inspection(signed) => result == signed.inventory.get(id)?.quantity
    :restock(added) => if added.id == id { result == added.carried } else { result is none }
    :repair(_) | :later_check(_) | :taken_back(_) => result is none
  }

  if @event is :restock(restock) and restock.id == id { return restock.carried }
  @listing(id)?.quantity
}

pub fn Entry.restocked(self, id: GearId) -> Int {
  claim match @event {
    :restock(added) => result == if added.id == id { added.count } else { 0 }
    :inspection(_) | :repair(_) | :later_check(_) | :taken_back(_) => result == 0
  }

  if @event is :restock(restock) and restock.id == id { restock.count } else { 0 }
}

// What an entry says about a part stands until that part is repaired.
pub spec fn still_stands(log: [Entry], at: Int, part: Part) -> Bool {
  every later in at + 1..log.size { not log[later].repairs(part) }
}

// The worst grade that's been signed for since the part was last repaired. Damage doesn't mend
// itself, so a later inspection that overlooks it doesn't clear it.
pub fn worst_on_record(log: [Entry], part: Part) -> Grade {
  claim every at in 0..log.size {
    if log[at].grade(part) is some(grade) and still_stands(log, at, part) {
      not grade.is_worse_than(result)
    }
  }

  claim result == :sound or any at in 0..log.size {
    log[at].grade(part) == result and still_stands(log, at, part)
  }

  var worst = Grade.sound
  for entry in reverse log {
    if entry.repairs(part) { break }
    if entry.grade(part) is some(grade) { worst = worse_of(worst, grade) }
  }

  worst
}

// The fewest that the log shows to be aboard: the lowest of the full counts, each with whatever has
// been restocked since. It's none if there has never been a full count.
pub fn fewest_on_record(log: [Entry], id: GearId) -> Int? {
  claim every at in 0..log.size {
    if log[at].full_count(id, later_checks(log)) is some(count) {
      result is some(fewest) and fewest <= count + restocked_after(log, at, id)
    }
  }

  claim if result is some(fewest) {
    any at in 0..log.size {
      log[at].full_count(id, later_checks(log)) is some(count)
        and fewest == count + restocked_after(log, at, id)
    }
  }

  checks = later_checks(log)
  var fewest: Int? = none, restocked = 0
  for entry in reverse log {
    if entry.full_count(id, checks) is some(count) {
      fewest = min(count + restocked, fewest else count + restocked)
    }

    restocked += entry.restocked(id)
  }

  fewest
}

pub spec fn restocked_after(log: [Entry], at: Int, id: GearId) -> Int {
  log[at + 1..].sum(entry => entry.restocked(id))
}

// A restock adds what it says to the record of its own gear, and nothing to any other.
pub proof fn restock_adds_to_record(before: [Entry], after: [Entry]) {
  require after.size == before.size + 1 and identical(after[..before.size], before)
  require after[before.size].event is :restock(_)

  claim every id: GearId {
    match fewest_on_record(before, id) {
      some(count) =>
        fewest_on_record(after, id) is some(now) and now == count + after[before.size].restocked(id)
      none => fewest_on_record(after, id) is none
    }
  }

  prove identical(later_checks(after), later_checks(before))
  prove every id: GearId {
    every at in 0..before.size {
      restocked_after(after, at, id)
        == restocked_after(before, at, id) + after[before.size].restocked(id)
    }
  }
}

// While gear is off the inventory, no entry lists it or restocks it, and so its record stands,
// but for what a later check adds to a return that did list it.
pub proof fn unlisted_gear_keeps_record(before: [Entry], after: [Entry], id: GearId) {
  require after.size >= before.size and identical(after[..before.size], before)
  require every entry in after[before.size..] {
    entry.listing(id) is none and entry.restocked(id) == 0
  }

  require every check in later_checks(after[before.size..]) {
    every entry in before { entry.statement() != check.statement }
  }

  claim fewest_on_record(after, id) == fewest_on_record(before, id)

  (checks, more) = (later_checks(before), later_checks(after[before.size..]))
  prove identical(later_checks(after), checks + more)
  prove every entry in before {
    entry.full_count(id, later_checks(after)) == entry.full_count(id, checks)
  } by {
    other_checks_count_for_nothing(entry, id, checks, later_checks(after))
  }

  prove every at in 0..before.size {
    restocked_after(after, at, id) == restocked_after(before, at, id)
  }
}

proof fn other_checks_count_for_nothing(
  entry: Entry,
  id: GearId,
  checks: [LaterCheck],
  all: [LaterCheck],
) {
  require all.size >= checks.size and identical(all[..checks.size], checks)
  require every check in all[checks.size..] { entry.statement() != check.statement }

  claim entry.full_count(id, all) == entry.full_count(id, checks)

  if entry.event is :inspection(signed) {
    prove every spot: Spot {
      identical(signed.witness(spot, all), signed.witness(spot, checks))
    }

    prove every locker: Locker {
      signed.witness(:locker(locker), all).count_in(locker, id)
        == signed.witness(:locker(locker), checks).count_in(locker, id)
    }

    prove signed.count_aboard(id, all) == signed.count_aboard(id, checks)
  }
}

// The day that a part's age is counted from.
pub fn fitted_on(log: [Entry], part: Part, launched: time.Date) -> time.Date {
  claim if not log.any(entry => entry.renews(part)) { result == launched }
  claim every at in 0..log.size {
    is_latest = every later in at + 1..log.size { not log[later].renews(part) }
    if log[at].renews(part) and is_latest { result == log[at].day }
  }

  log.last_where(entry => entry.renews(part))?.day else launched
}
