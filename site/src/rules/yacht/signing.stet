// Signing her out and signing her back.
part of yacht

import time
import ../assessment { is_crews_doing }
import ../comparison { Comparison }
import ../integrity { fair_is_borne_out, return_keeps_account }
import ../log { Entry, Inspection, Occasion, Signers, later_checks }
import ../money { Price }
import ../parts { Part }
import ../refusal { Refusal }
import ../statement { Heading, Statement }
import ../survey { Field, Spot, Survey }

// What can keep her sheet from being signed, whoever signs it. A review warns of each, and a
// signing is refused for the first.
pub table Blocker      | refusal: Refusal {
  unsigned_later_check | :later_check_unsigned
  unanswered_checks    | :sheet_unfinished
  mistyped_counts      | :sheet_miscounted
  shut_cabins          | :shut_cabin
}

pub fn Yacht.departure_blockers(self, today: time.Date) -> List<Blocker> {
  var blockers = @sheet_blockers()
  if @has_unsigned_later_check(today) { blockers.insert(0, :unsigned_later_check) }
  blockers
}

pub fn Yacht.handback_blockers(self) -> List<Blocker> {
  var blockers = @sheet_blockers()
  if not @sheet.counted_but_shut().is_empty() { blockers.push(:shut_cabins) }
  blockers
}

// Those that stop either signing.
fn Yacht.sheet_blockers(self) -> List<Blocker> {
  var blockers = List<Blocker>()
  if not @sheet.is_complete() { blockers.push(:unanswered_checks) }
  if not @miscounts().is_empty() { blockers.push(:mistyped_counts) }
  blockers
}

// The counts on her sheet that have been rubbed out or mistyped. Gear that has been taken off the
// inventory has no field to put right, and counts for nothing.
pub fn Yacht.miscounts(self) -> List<Field> {
  claim every field: Field {
    result.has(field) == (@sheet.is_miscounted(field) and @terms.inventory.has(field.id))
  }

  @sheet.miscounts().filter(field => @terms.inventory.has(field.id))
}

pub spec fn Yacht.sheet_as_signed(
  self,
  day: time.Date,
  occasion: Occasion,
  signers: Signers,
) -> Entry {
  Entry {
    day,
    event: :inspection(Inspection {
      occasion,
      survey: @sheet,
      inventory: @terms.inventory,
      signers,
    }),
  }
}

// Signs the departure, if `shown` is still what her sheet says.
pub fn Yacht.sign_out(
  edit self,
  today: time.Date,
  shown: Survey,
  signers: Signers,
  deposit: Price,
) {
  spec was = old self
  claim succeeds
    == (was.charter is none
      and was.sheet == shown
      and was.sheet.is_complete()
      and was.miscounts().is_empty()
      and not was.has_unsigned_later_check(today)
      and signers.are_named())
  claim if fails { identical(self, was) }

  // The sheet goes into the log, and is what this crew is judged by. Their return starts blank.
  claim if succeeds {
    charter = Charter { skipper: signers.skipper, deposit, left_on: today, departure: was.sheet }
    identical(@log, was.log + [was.sheet_as_signed(today, :departure, signers)])
      and identical(self, Yacht {
        ..was,
        log: @log,
        statements: @statements,
        charter,
        sheet: Survey {},
      })
  }

  // She never leaves behind an answer that a later check could still have put on record.
  claim if succeeds {
    every statement in 0..was.statements.size {
      every spot: Spot {
        not (was.later_sheet.has_seen(spot) and was.can_check(statement, today, spot))
      }
    }
  }

  // Every hold is released, and the claims that were made stand.
  claim if succeeds { are_released(was.statements, @statements, today, none) }

  if @is_on_charter() { fail Refusal.on_charter }
  if @departure_blockers(today).first() is some(blocker) { fail blocker.refusal }
  if not signers.are_named() { fail Refusal.signer_unnamed }
  if @sheet != shown { fail Refusal.sheet_changed }
  @release_holds(today, :departure, none)
  survey = replace(edit @sheet, Survey {})
  inspection = Inspection { occasion: :departure, survey, inventory: @terms.inventory, signers }
  @log.push(Entry { day: today, event: :inspection(inspection) })
  @charter = Charter { skipper: signers.skipper, deposit, left_on: today, departure: survey }
}

// Signs the return, if `shown` is still what it comes to. Returns the statement's position.
pub fn Yacht.sign_back(edit self, shown: Statement, signers: Signers) -> Size {
  spec was = old self
  claim succeeds
    == (was.draft(shown.returned_on) == shown
      and was.sheet.is_complete()
      and was.miscounts().is_empty()
      and was.sheet.counted_but_shut().is_empty()
      and signers.are_named())
  claim if fails { identical(self, was) }
  claim if succeeds {
    @statements == was.statements + [shown] and result == was.statements.size
  }

  claim if succeeds {
    @heading_of(result) == Heading { name: was.name, model: was.model }
  }

  // The sheet that was judged goes into the log, and the charter is over.
  claim if succeeds {
    identical(@log, was.log + [was.sheet_as_signed(shown.returned_on, :handback(result), signers)])
      and identical(self, Yacht {
        ..was,
        log: @log,
        statements: @statements,
        charter: none,
        sheet: Survey {},
        later_sheet: Survey {},
        last_terms: was.terms,
      })
  }

  // A later check starts from just what the return was judged by.
  claim if succeeds {
    @last_return() is some(now)
      and was.comparison() is some(then)
      and now.departure == then.departure
      and identical(now, Comparison { ..then, departure: now.departure })
  }

  // What's signed is for this charter's deposit, and charges only for what this crew did.
  claim if succeeds { was.is_right_statement(shown) }
  claim if succeeds {
    was.charter?.deposit == shown.deposit
      and was.comparison() is some(comparison)
      and every line in shown.lines {
        line.finding.amount() == 0 or is_crews_doing(comparison, line.finding.subject)
      }
  }

  // No gear is charged for while it could be behind a door that nobody could open.
  claim if succeeds {
    every part in [Part.fore_cabin, :aft_cabins, :saloon] {
      if was.sheet.parts.get(part) is some(:skipped(:jammed | :no_access)) {
        every line in shown.lines {
          if line.finding.subject is :gear(_) { line.finding.amount() == 0 }
        }
      }
    }
  }

  draft = @draft(shown.returned_on) else fail Refusal.in_port
  if @handback_blockers().first() is some(blocker) { fail blocker.refusal }
  if not signers.are_named() { fail Refusal.signer_unnamed }
  if draft != shown { fail Refusal.statement_changed }
  position = @statements.size
  survey = replace(edit @sheet, Survey {})
  inspection = Inspection {
    occasion: :handback(position),
    survey,
    inventory: @terms.inventory,
    signers,
  }

  entry = Entry { day: draft.returned_on, event: :inspection(inspection) }
  proof if was.comparison() is some(comparison) and was.charter is some(charter) {
    fair_is_borne_out(draft, comparison, charter.objections, charter.holds, entry)
  }

  @charter = none
  (@later_sheet, @last_terms) = (Survey {}, @terms)
  @log.push(entry)
  @statements.push(draft)
  proof return_keeps_account(was.log, was.statements, @log, @statements)
  prove every check in later_checks(@log) { check.statement < position }
  position
}

// The inspection that this statement was signed with.
pub fn Yacht.return_of(self, statement: Size) -> Inspection? {
  for entry in @log {
    if entry.event is :inspection(signed) and signed.occasion == :handback(statement) {
      return signed
    }
  }

  none
}
