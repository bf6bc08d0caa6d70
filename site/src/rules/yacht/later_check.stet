// A later check of what her last return couldn't examine: what's left to check, and signing it.
// statement/later_check.stet has what that does to the statement.
part of yacht

import time
import ../comparison { Comparison }
import ../gear { Gear, GearId, Locker }
import ../integrity { keeping_keeps_account, last_return_has_last_statement }
import ../log { Entry, LaterCheck, later_checks, still_stands }
import ../refusal { Refusal }
import ../statement { Statement, follows_check }
import ../stock { count_to_list }
import ../survey { Field, Spot, Survey, all_spots }
import ../terms { Terms }

// Where her last return is in the log, unless she has left since.
fn Yacht.returned_at(self) -> Size? {
  at = try @log.find_last_where(entry => entry.event is :inspection(_))
  if @log[at].statement() is none { none } else { at }
}

// That return as it was judged, with all that its later checks have found.
pub fn Yacht.last_return(self) -> Comparison? {
  at = try @returned_at()
  left = try @log[..at].last()
  (:inspection(departure), :inspection(back)) = (left.event, @log[at].event) else return none

  // An earlier release kept no terms. It held no money either, so no price is needed.
  terms = Terms { ..(@last_terms else @terms), inventory: back.inventory }
  Comparison {
    terms,
    log: @log[..at],
    left_on: left.day,
    departure: departure.survey,
    back: back.as_seen(later_checks(@log)),
  }
}

// It's her last statement, and still in time. Nobody has seen the spot, and it hasn't been
// repaired.
spec fn Yacht.can_check(self, statement: Size, today: time.Date, spot: Spot) -> Bool {
  statement + 1 == @statements.size
    and not @statements[statement].is_overdue(today)
    and @charter is none
    and @returned_at() is some(at)
    and @last_return() is some(judged)
    and not judged.back.has_seen(spot)
    and if spot is :part(part) { still_stands(@log, at, part) }
}

// What a later check of this statement can still record.
pub fn Yacht.left_to_check(self, statement: Size, today: time.Date) -> List<Spot> {
  claim every spot: Spot { result.has(spot) == @can_check(statement, today, spot) }

  if statement + 1 != @statements.size or @statements[statement].is_overdue(today) { return [] }
  (some(at), some(judged)) = (@returned_at(), @last_return()) else return []
  all_spots().filter(spot => {
    not judged.back.has_seen(spot)
      and not (spot is :part(part) and @log[at..].any(entry => entry.repairs(part)))
  })
}

// Whether the later sheet has an answer that could still be signed.
pub fn Yacht.has_unsigned_later_check(self, today: time.Date) -> Bool {
  claim result == any statement in 0..@statements.size {
    any spot: Spot {
      @later_sheet.has_seen(spot) and @can_check(statement, today, spot)
    }
  }

  // A departure asks this at every tap, and an empty sheet saves reading her log.
  @later_sheet.has_seen_anything()
    and not @statements.is_empty()
    and @left_to_check(@statements.size - 1, today).any(spot => @later_sheet.has_seen(spot))
}

pub fn Yacht.is_restocked_since_return(self) -> Bool {
  at = @returned_at() else return false
  @log[at..].any(entry => entry.event is :restock(_))
}

// What signing the later sheet would record.
pub fn Yacht.signable_later_sheet(self, statement: Size, today: time.Date) -> Survey {
  claim every spot: Spot {
    result.has_seen(spot) == (@later_sheet.has_seen(spot) and @can_check(statement, today, spot))
      and (not result.has_seen(spot) or result.agrees_with(@later_sheet, spot))
  }

  var found = Survey {}
  left = @left_to_check(statement, today)
  for at, spot in left {
    invariant every it: Spot {
      found.has_seen(it) == (@later_sheet.has_seen(it) and left[..at].has(it))
        and (not found.has_seen(it) or found.agrees_with(@later_sheet, it))
    }

    found.fill_in_from(@later_sheet, spot)
  }

  found
}

// The mistyped counts on the later sheet, in the lockers that signing it would record as `found`.
pub fn Yacht.later_miscounts(self, found: Survey) -> List<Field> {
  claim every field: Field {
    result.has(field) == (@later_sheet.is_miscounted(field) and found.has_opened(field.locker))
  }

  @later_sheet.miscounts().filter(field => found.has_opened(field.locker))
}

// The statement as it would be if the later sheet were signed now.
pub fn Yacht.statement_after_later_check(
  self,
  statement: Size,
  today: time.Date,
  checker: Str,
) -> Statement? {
  found = @signable_later_sheet(statement, today)
  @statements.get(statement)?.with_later_check(try @last_return(), found, today, checker)
}

// Signs a later check, if `shown` is still what it would record. The grade of a part that has been
// repaired stays on the later sheet, since that repair may be taken back.
pub fn Yacht.sign_later_check(
  edit self,
  today: time.Date,
  statement: Size,
  shown: Survey,
  checker: Str,
) {
  spec was = old self
  spec seen = was.signable_later_sheet(statement, today)
  claim succeeds
    == (seen == shown
      and (any spot: Spot { seen.has_seen(spot) })
      and was.later_miscounts(seen).is_empty()
      and not checker.is_blank())
  claim if fails { identical(self, was) }
  claim if succeeds {
    identical(
      @log,
      was.log + [
        Entry { day: today, event: :later_check(LaterCheck { statement, checker, found: seen }) },
      ],
    )
      and identical(self, Yacht {
        ..was,
        log: @log,
        statements: @statements,
        sheet: Survey {
          ..@sheet,
          parts: was.sheet.parts,
          notes: was.sheet.notes,
          fuel: was.sheet.fuel,
        },
        later_sheet: @later_sheet,
      })
      and @statements.size == was.statements.size
      and every at in 0..statement { identical(@statements[at], was.statements[at]) }
  }

  claim if succeeds { was.last_return() is not none }
  claim if succeeds and was.last_return() is some(judged) {
    if judged.with_later(seen) returns after {
      follows_check(@statements[statement], was.statements[statement], judged, after)
    }
  }

  // No answer is lost. It has gone into her log, or it's still on the later sheet with its note.
  claim if succeeds {
    every spot: Spot {
      if seen.has_seen(spot) {
        not @later_sheet.has_seen(spot)
      } else {
        @later_sheet.is_same_at(was.later_sheet, spot)
      }
    }
  }

  // Each thing is recorded once.
  claim if succeeds {
    every spot: Spot {
      if seen.has_seen(spot) { not @can_check(statement, today, spot) }
    }
  }

  if @left_to_check(statement, today).is_empty() { fail Refusal.later_check_too_late }
  found = @signable_later_sheet(statement, today)
  if found != shown { fail Refusal.sheet_changed }
  if not found.has_seen_anything() { fail Refusal.later_check_empty }
  if not @later_miscounts(found).is_empty() { fail Refusal.later_check_miscounted }
  if checker.is_blank() { fail Refusal.own_name_missing }
  proof if @returned_at() is some(at) { last_return_has_last_statement(@log, @statements, at) }
  before = @last_return() else panic("she has a return to check")
  @statements[statement] = @statements[statement].with_later_check(before, found, today, checker)
  proof keeping_keeps_account(@log, was.statements, @statements)
  @log.push(Entry { day: today, event: :later_check(LaterCheck { statement, checker, found }) })
  @later_sheet.forget_what_was_seen(found)
  recount_changed_listings(edit @sheet, @log, @terms.inventory, before.terms.inventory)

  // These steps show that each thing is recorded once. Her last return is still the same entry, and
  // the new check is one of that return's. So the return now counts as having seen all that it
  // found.
  prove @returned_at() == was.returned_at()
  prove @returned_at() is some(at) and @log[at].statement() == statement
  prove later_checks(@log).last() is some(check)
    and check.statement == statement
    and identical(check.found, seen)
  prove @returned_at() is some(at) and @log[at].event is :inspection(back) and every spot: Spot {
    if seen.has_seen(spot) { back.witness(spot, later_checks(@log)).has_seen(spot) }
  }

  prove if @last_return() is some(judged) {
    every spot: Spot {
      if seen.has_seen(spot) { judged.back.has_seen(spot) }
    }
  }
}

// A half-done departure check may have taken gear as it was listed before the later check that ends
// `log`. It has that gear where it's kept `now`, or else where it was kept `at_return`, if it has
// since been moved or taken off. A count that's lower than either listing was made by hand, and
// stands.
fn recount_changed_listings(
  edit sheet: Survey,
  log: [Entry],
  now: Map<GearId, Gear>,
  at_return: Map<GearId, Gear>,
) {
  for inventory in [now, at_return] {
    for id, gear in inventory {
      (before, after) = (count_to_list(log[..log.size - 1], id, gear), count_to_list(log, id, gear))
      entered = Locker.all.sum(locker => sheet.entered_in(locker).get(id) else 0)
      if before != after and entered != after and entered >= min(before, after) {
        sheet.ask_for_recount(gear.home, id)
      }
    }
  }
}
