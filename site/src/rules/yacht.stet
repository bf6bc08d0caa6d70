// A yacht's week: she's checked and signed out, checked and signed back, and then put right.
import json { Json }
import time
import ./assessment { are_fair, is_crews_doing, lines_for }
import ./comparison { Comparison }
import ./corrections { Correction, lead_to }
import ./finding { Subject }
import ./gear { GearId, Quantity }
import ./holds { are_as_asked, hold_limit, holds_for }
import ./integrity {
  keeping_keeps_account, fair_is_borne_out, is_accounted_for, is_in_order, return_keeps_account,
}
import ./log { Entry, Event, Inspection, Occasion, Repair, Restock, Signers }
import ./money { Amount, Price }
import ./parts { Part }
import ./refusal { Refusal }
import ./statement { Heading, Statement, are_kept }
import ./survey { Field, Survey }
import ./terms { Terms, highest_fuel_price }

part afterward
part taking_back

// `deposit` is the amount as last corrected, and `started` is when the return inspection began.
pub data Charter {
  skipper: Text,
  deposit: Price,
  corrections: List<Correction> = [],
  left_on: time.Date,
  departure: Survey,
  objections: Map<Subject, Text> = Map(),
  holds: Map<Subject, Amount> = Map(),
  remarks: Text = "",
  started: Moment? = none,
}

// `sheet` is the inspection that's being filled in: her return if she's on charter, and otherwise
// her next departure. It counts for nothing until it's signed. `past_headings` has one for each
// statement that was signed before she was last renamed. `later_sheet` is the later check that's
// being filled in, and `last_terms` are those that her last crew was judged by.
pub type Yacht {
  pub readonly name: Text,
  pub readonly model: Text,
  pub sheet: Survey = Survey {},
  pub readonly terms: Terms,
  pub readonly charter: Charter? = none,
  pub readonly log: List<Entry> = [],
  pub readonly statements: List<Statement> = [],
  past_headings: List<Heading> = [],
  pub later_sheet: Survey = Survey {},
  last_terms: Terms? = none,
}
  // Nothing gets into the log between a departure and its return.
  claim (@charter is not none) == (@log.last() is some(last) and last.is_departure())
  claim if @charter is some(charter) {
    @log.last() is some(last)
      and last.event is :inspection(signed)
      and signed.survey == charter.departure
      and signed.inventory == @terms.inventory
      and signed.signers.skipper == charter.skipper
      and last.day == charter.left_on
  }
  claim is_accounted_for(@log, @statements)
  claim every statement in @statements { is_in_order(statement) }
  claim every entry in @log {
    if entry.event is :later_check(check) { check.statement < @statements.size }
  }
  claim @terms.is_next_id_free()
  claim if @charter is some(charter) { lead_to(charter.corrections, charter.deposit) }
  claim every statement in @statements { lead_to(statement.corrections, statement.deposit) }
  claim @past_headings.size <= @statements.size
  // The log only grows, but for the mark on a repair that's taken back.
  claim every method except [take_back] { @log.starts_with(old @log) }
  // No method rewrites a signed statement, or changes the terms that a crew is out on.
  claim every method { are_kept(old @statements, @statements) }
  // Once a handback is signed, its refund never falls.
  claim every method {
    every at, was in old @statements {
      @statements[at].settlement().refund >= was.settlement().refund
    }
  }
  // Only a later check adds a line to a signed statement.
  claim every method except [sign_check] {
    every at, was in old @statements { @statements[at].lines.size == was.lines.size }
  }
  // A later check goes by the terms that her last crew was judged by.
  claim every method except [sign_back] { identical(@last_terms, old @last_terms) }
  claim every method {
    every at in 0..old @statements.size {
      heading_at(at, @past_headings, @name, @model)
        == heading_at(at, old @past_headings, old @name, old @model)
    }
  }
  claim every method {
    if old @charter is not none { identical(@terms, old @terms) }
  }
  // Nor does any list the same gear twice.
  claim every method { not @terms.repeats_a_name(old @terms) }
  // Nor does any put her fuel above €10 a litre, though an earlier release may have.
  claim every method {
    @terms.fuel_price == old @terms.fuel_price or @terms.fuel_price <= 10
  }
  // Nothing is held unless the base asks, and no hold grows by itself.
  claim every method except [hold] {
    if @charter is some(now) {
      every subject, amount in now.holds {
        old @charter is some(was) and was.holds.get(subject) is some(asked) and amount <= asked
      }
    }
  }
  // Only a correction changes a crew's deposit, or its history, on the way to their statement.
  claim every method except [correct_deposit] {
    if old @charter is some(was) {
      if @statements.get(old @statements.size) is some(signed) {
        signed.deposit == was.deposit and signed.corrections == was.corrections
      } else {
        @charter is some(now) and now.deposit == was.deposit and now.corrections == was.corrections
      }
    }
  }

pub Yacht is Json

pub fn Yacht.new(name: Str, model: Str, terms: Terms) -> Yacht {
  require terms.is_next_id_free() and terms.fuel_price <= highest_fuel_price
  claim result.terms.fuel_price <= 10

  Yacht { name, model, terms }
}

fn heading_at(position: Size, past: [Heading], name: Str, model: Str) -> Heading {
  past.get(position) else Heading { name, model }
}

// The heading of the statement at this position. One that's still to be signed has her present
// name.
pub fn Yacht.heading_of(self, statement: Size) -> Heading {
  claim if statement >= @statements.size { result == Heading { name: @name, model: @model } }

  heading_at(statement, @past_headings, @name, @model)
}

pub fn Yacht.rename(edit self, name: Str, model: Str) {
  claim identical(self, Yacht { ..old self, name, model, past_headings: @past_headings })

  @past_headings.grow_by(@statements.size - @past_headings.size, Heading {
    name: @name,
    model: @model,
  })

  (@name, @model) = (name, model)
}

pub fn Yacht.is_on_charter(self) -> Bool {
  claim result != (@charter is none)

  @charter is not none
}

// The counts on her sheet that have been rubbed out or mistyped. Gear that has been taken off the
// inventory has no field to put right, and counts for nothing.
pub fn Yacht.miscounts(self) -> List<Field> {
  claim every field: Field {
    result.has(field) == (@sheet.is_miscounted(field) and @terms.inventory.has(field.id))
  }

  @sheet.typed.keys()
    .filter(field => @sheet.is_miscounted(field) and @terms.inventory.has(field.id))
}

pub fn Yacht.comparison(self) -> Comparison? {
  claim (result is none) == (@charter is none)
  claim if result is some(it) {
    @charter is some(charter) and identical(it, Comparison {
      terms: @terms,
      log: @log,
      left_on: charter.left_on,
      departure: charter.departure,
      back: @sheet,
    })
  }

  Charter { left_on, departure, .. } = try @charter
  Comparison { terms: @terms, log: @log, left_on, departure, back: @sheet }
}

// Whether a statement is this charter's, and asks for just what the sheet shows to be due.
pub spec fn Yacht.is_right_statement(self, statement: Statement) -> Bool {
  @charter is some(charter)
    and @comparison() is some(comparison)
    and statement.skipper == charter.skipper
    and statement.left_on == charter.left_on
    and statement.deposit == charter.deposit
    and statement.corrections == charter.corrections
    and statement.remarks == charter.remarks.trim()
    and are_fair(statement.lines, comparison, charter.objections)
    and are_as_asked(statement.holds, comparison, charter.holds)
    and statement.follow_ups.is_empty()
}

// The statement as it would be if the return were signed now.
pub fn Yacht.draft(self, today: time.Date) -> Statement? {
  claim (result is none) == (@charter is none)
  claim if result is some(statement) {
    @is_right_statement(statement) and statement.returned_on == today
  }

  (charter, comparison) = (try @charter, try @comparison())
  Statement {
    skipper: charter.skipper,
    left_on: charter.left_on,
    returned_on: today,
    deposit: charter.deposit,
    corrections: charter.corrections,
    lines: lines_for(comparison, charter.objections),
    holds: holds_for(comparison, charter.holds),
    remarks: charter.remarks.trim(),
  }
}

pub spec fn Yacht.sheet_as_signed(
  self,
  day: time.Date,
  occasion: Occasion,
  signers: Signers,
) -> Entry {
  Entry {
    day,
    event: :inspection(Inspection {
      occasion,
      survey: @sheet,
      inventory: @terms.inventory,
      signers,
    }),
  }
}

// Signs the departure, if `shown` is still what her sheet says.
pub fn Yacht.sign_out(
  edit self,
  today: time.Date,
  shown: Survey,
  signers: Signers,
  deposit: Price,
) {
  spec was = old self
  claim succeeds
    == (was.charter is none
      and was.sheet == shown
      and was.sheet.is_complete()
      and was.miscounts().is_empty()
      and not was.has_unsigned_check(today)
      and signers.are_named())
  claim if fails { identical(self, was) }

  // The sheet goes into the log, and is what this crew is judged by. Their return starts blank.
  claim if succeeds {
    charter = Charter { skipper: signers.skipper, deposit, left_on: today, departure: was.sheet }
    identical(@log, was.log + [was.sheet_as_signed(today, :departure, signers)])
      and identical(self, Yacht {
        ..was,
        log: @log,
        statements: @statements,
        charter,
        sheet: Survey {},
      })
  }

  // She never leaves behind an answer that a later check could still have put on record.
  claim if succeeds {
    every statement in 0..was.statements.size {
      every spot: Spot {
        not (was.later_sheet.has_seen(spot) and was.can_check(statement, today, spot))
      }
    }
  }

  // Every hold is released, and the claims that were made stand.
  claim if succeeds { are_released(was.statements, @statements, today, none) }

  if @is_on_charter() { fail Refusal.on_charter }
  if @has_unsigned_check(today) { fail Refusal.later_check_unsigned }
  if not @sheet.is_complete() { fail Refusal.sheet_unfinished }
  if not @miscounts().is_empty() { fail Refusal.sheet_miscounted }
  if not signers.are_named() { fail Refusal.signer_unnamed }
  if @sheet != shown { fail Refusal.sheet_changed }
  @release_holds(today, :departure, none)
  survey = replace(edit @sheet, Survey {})
  inspection = Inspection { occasion: :departure, survey, inventory: @terms.inventory, signers }
  @log.push(Entry { day: today, event: :inspection(inspection) })
  @charter = Charter { skipper: signers.skipper, deposit, left_on: today, departure: survey }
}

// Signs the return, if `shown` is still what it comes to. Returns the statement's position.
pub fn Yacht.sign_back(edit self, shown: Statement, signers: Signers) -> Size {
  spec was = old self
  claim succeeds
    == (was.draft(shown.returned_on) == shown
      and was.sheet.is_complete()
      and was.miscounts().is_empty()
      and was.sheet.counted_but_shut().is_empty()
      and signers.are_named())
  claim if fails { identical(self, was) }
  claim if succeeds {
    @statements == was.statements + [shown] and result == was.statements.size
  }

  claim if succeeds {
    @heading_of(result) == Heading { name: was.name, model: was.model }
  }

  // The sheet that was judged goes into the log, and the charter is over.
  claim if succeeds {
    identical(@log, was.log + [was.sheet_as_signed(shown.returned_on, :handback(result), signers)])
      and identical(self, Yacht {
        ..was,
        log: @log,
        statements: @statements,
        charter: none,
        sheet: Survey {},
        later_sheet: Survey {},
        last_terms: was.terms,
      })
  }

  // A later check starts from just what the return was judged by.
  claim if succeeds {
    @last_return() is some(now)
      and was.comparison() is some(then)
      and now.departure == then.departure
      and identical(now, Comparison { ..then, departure: now.departure })
  }

  // What's signed is for this charter's deposit, and charges only for what this crew did.
  claim if succeeds { was.is_right_statement(shown) }
  claim if succeeds {
    was.charter?.deposit == shown.deposit
      and was.comparison() is some(comparison)
      and every line in shown.lines {
        line.finding.amount() == 0 or is_crews_doing(comparison, line.finding.subject)
      }
  }

  // No gear is charged for while it could be behind a door that nobody could open.
  claim if succeeds {
    every part in [Part.fore_cabin, :aft_cabins, :saloon] {
      if was.sheet.parts.get(part) is some(:skipped(:jammed | :no_access)) {
        every line in shown.lines {
          if line.finding.subject is :gear(_) { line.finding.amount() == 0 }
        }
      }
    }
  }

  draft = @draft(shown.returned_on) else fail Refusal.in_port
  if not @sheet.is_complete() { fail Refusal.sheet_unfinished }
  if not @miscounts().is_empty() { fail Refusal.sheet_miscounted }
  if not @sheet.counted_but_shut().is_empty() { fail Refusal.shut_cabin }
  if not signers.are_named() { fail Refusal.signer_unnamed }
  if draft != shown { fail Refusal.statement_changed }
  position = @statements.size
  survey = replace(edit @sheet, Survey {})
  inspection = Inspection {
    occasion: :handback(position),
    survey,
    inventory: @terms.inventory,
    signers,
  }

  entry = Entry { day: draft.returned_on, event: :inspection(inspection) }
  proof if was.comparison() is some(comparison) and was.charter is some(charter) {
    fair_is_borne_out(draft, comparison, charter.objections, charter.holds, entry)
  }

  @charter = none
  (@later_sheet, @last_terms) = (Survey {}, @terms)
  @log.push(entry)
  @statements.push(draft)
  proof return_keeps_account(was.log, was.statements, @log, @statements)
  prove every check in later_checks(@log) { check.statement < position }
  position
}

// The inspection that this statement was signed with.
pub fn Yacht.return_of(self, statement: Size) -> Inspection? {
  for entry in @log {
    if entry.event is :inspection(signed) and signed.occasion == :handback(statement) {
      return signed
    }
  }

  none
}

pub fn Yacht.correct_deposit(
  edit self,
  today: time.Date,
  deposit: Price,
  reason: Str,
  corrected_by: Str,
) {
  claim succeeds
    == (old @charter is some(was)
      and deposit != was.deposit
      and not reason.is_blank()
      and not corrected_by.is_blank())
  claim if fails { identical(self, old self) }

  // It goes after the earlier corrections, and nothing but the deposit changes with it.
  claim if succeeds and old @charter is some(was) {
    made = Correction { day: today, from: was.deposit, to: deposit, reason, corrected_by }
    @charter is some(now)
      and identical(now.corrections, was.corrections + [made])
      and identical(now, Charter { ..was, deposit, corrections: now.corrections })
      and identical(self, Yacht { ..old self, charter: @charter })
  }

  from = @charter?.deposit else fail Refusal.in_port
  if deposit == from { fail Refusal.same_deposit }
  if reason.is_blank() or corrected_by.is_blank() { fail Refusal.correction_unexplained }
  if edit @charter is some(charter) {
    charter.corrections.push(Correction { day: today, from, to: deposit, reason, corrected_by })
    charter.deposit = deposit
  }
}

pub fn Yacht.start_clock(edit self, now: Moment) {
  claim identical(self, Yacht { ..old self, charter: @charter })
    and (@charter is none) == (old @charter is none)
  claim if old @charter is some(was) {
    identical(@charter, some(Charter { ..was, started: was.started else now }))
  }

  if edit @charter is some(charter) and charter.started is none { charter.started = now }
}

// With no text, this withdraws the objection.
pub fn Yacht.object(edit self, subject: Subject, text: Str?) {
  claim identical(self, Yacht { ..old self, charter: @charter })
    and (@charter is none) == (old @charter is none)
  claim if old @charter is some(was) and @charter is some(now) {
    identical(now, Charter { ..was, objections: now.objections })
      and (if text is some(words) {
        now.objections.get(subject) == words
      } else {
        not now.objections.has(subject)
      })
      and every other: Subject {
        other == subject or now.objections.get(other) == was.objections.get(other)
      }
  }

  if edit @charter is some(charter) {
    if text is some(words) {
      charter.objections[subject] = words
    } else {
      _ = charter.objections.swap_remove(subject)
    }
  }
}

// Whether this is `was` with that much asked for one thing, and nothing else changed.
spec fn Yacht.asks_for(self, was: Yacht, subject: Subject, amount: Amount?) -> Bool {
  identical(self, Yacht { ..was, charter: @charter })
    and @charter is some(now)
    and was.charter is some(then)
    and identical(now, Charter { ..then, holds: now.holds })
    and every it: Subject {
      now.holds.get(it) == if it == subject { amount } else { then.holds.get(it) }
    }
}

pub fn Yacht.hold(edit self, subject: Subject, amount: Amount) {
  claim succeeds == ((old self).comparison() is some(it) and 0 < amount <= hold_limit(it, subject))
  claim if fails { identical(self, old self) } else { @asks_for(old self, subject, amount) }

  limit = hold_limit(@comparison() else fail Refusal.in_port, subject)
  if amount == 0 { fail Refusal.hold_of_zero }
  if amount > limit { fail Refusal.hold_over_limit }
  if edit @charter is some(charter) { charter.holds[subject] = amount }
}

pub fn Yacht.drop_hold(edit self, subject: Subject) {
  claim if old @charter is none {
    identical(self, old self)
  } else {
    @asks_for(old self, subject, none)
  }

  if edit @charter is some(charter) { _ = charter.holds.swap_remove(subject) }
}

// A draft never holds more than the limit. This is for after each change to the sheet, so that a
// hold which has shrunk doesn't grow back unasked.
pub fn Yacht.shrink_holds(edit self) {
  claim identical(self, Yacht { ..old self, charter: @charter })
  claim if old @charter is some(was) and (old self).comparison() is some(comparison) {
    @charter is some(now)
      and identical(now, Charter { ..was, holds: now.holds })
      and every subject, asked in was.holds {
        (now.holds.get(subject) else 0) == min(asked, hold_limit(comparison, subject))
      }
  }

  asked = @charter?.holds else return
  if asked.is_empty() { return }
  shrunk = Map.of(holds_for(@comparison() else return, asked), hold => (hold.subject, hold.amount))
  if edit @charter is some(charter) { charter.holds = shrunk }
}

pub fn Yacht.set_remarks(edit self, remarks: Str) {
  claim identical(self, Yacht { ..old self, charter: @charter })
    and (@charter is none) == (old @charter is none)
  claim if old @charter is some(was) { identical(@charter, some(Charter { ..was, remarks })) }

  if edit @charter is some(charter) { charter.remarks = remarks }
}

pub fn Yacht.agree(edit self, statement: Size, line: Size, agreed: Amount) {
  spec before = old @statements
  claim succeeds == (before.get(statement) is some(signed) and signed.can_agree(line, agreed))
  claim if fails { identical(self, old self) }
  claim if succeeds {
    @statements[statement].is_agreement_on(before[statement], line, agreed)
  }

  claim identical(self, Yacht { ..old self, statements: @statements })
    and @statements.size == before.size
  claim every at in 0..before.size { at == statement or identical(@statements[at], before[at]) }

  if statement >= @statements.size { fail Refusal.not_in_dispute }
  @statements[statement].agree(line, agreed)
}

// A half-done departure check may describe the part as it was, so that answer is taken back.
pub fn Yacht.repair(edit self, today: time.Date, repair: Repair) {
  claim fails == (old self).is_on_charter()
  claim if fails { identical(self, old self) }
  claim if succeeds {
    identical(@log, old @log + [Entry { day: today, event: :repair(repair) }])
  }

  claim identical(self, Yacht { ..old self, log: @log, statements: @statements, sheet: @sheet })
  claim if succeeds {
    are_released(old @statements, @statements, today, :part(repair.part))
  }

  @record(today, :repair(repair))
  @release_holds(today, :repair, :part(repair.part))
  @sheet.ask_for_regrade(repair.part)
}

// Likewise, the gear's locker has to be counted again.
pub fn Yacht.restock(edit self, today: time.Date, id: GearId, count: Quantity) {
  claim succeeds == (old @charter is none and @terms.inventory.has(id))
  claim if fails { identical(self, old self) }
  claim if succeeds {
    listed = @terms.inventory[id]
    restock = Restock { id, name: listed.name, count, carried: listed.quantity }
    identical(@log, old @log + [Entry { day: today, event: :restock(restock) }])
  }

  claim identical(self, Yacht { ..old self, log: @log, sheet: @sheet })

  gear = @terms.inventory.get(id) else fail Refusal.unknown_gear
  @record(today, :restock(Restock { id, name: gear.name, count, carried: gear.quantity }))
  @sheet.ask_for_recount(gear.home, id)
}

fn Yacht.record(edit self, day: time.Date, event: Event) {
  proved require event is :repair(_) | :restock(_)

  if @is_on_charter() { fail Refusal.on_charter }
  @log.push(Entry { day, event })
}

// The prices and the inventory that a crew left with are the ones that they're judged by.
pub fn Yacht.set_terms(edit self, terms: Terms) {
  require terms.is_next_id_free()
  claim fails
    == ((old self).is_on_charter()
      or terms.repeats_a_name(old @terms)
      or (terms.fuel_price > 10 and terms.fuel_price != old @terms.fuel_price))
  claim if fails { identical(self, old self) } else { identical(self, Yacht { ..old self, terms }) }

  if @is_on_charter() { fail Refusal.on_charter }
  if terms.repeats_a_name(@terms) { fail Refusal.same_name }
  if terms.fuel_price > highest_fuel_price and terms.fuel_price != @terms.fuel_price {
    fail Refusal.dear_fuel
  }

  @terms = terms
}
