// All that's saved about a yacht, and what no change to her may break. The changes are in yacht/.
import json { Json }
import time
import ./corrections { Correction, lead_to }
import ./finding { Subject }
import ./integrity { is_accounted_for, is_in_order }
import ./log { Entry }
import ./money { Amount, Price }
import ./statement { Heading, Statement, are_kept }
import ./survey { Survey }
import ./terms { Terms, highest_fuel_price }

part yacht/follow_ups
part yacht/later_check
part yacht/particulars
part yacht/review
part yacht/signing
part yacht/taking_back
part yacht/upkeep

// `deposit` is the amount as last corrected, and `started` is when the return inspection began.
pub data Charter {
  skipper: Text,
  deposit: Price,
  corrections: List<Correction> = [],
  left_on: time.Date,
  departure: Survey,
  objections: Map<Subject, Text> = Map(),
  holds: Map<Subject, Amount> = Map(),
  remarks: Text = "",
  started: Moment? = none,
}

// `sheet` is the inspection that's being filled in: her return if she's on charter, and otherwise
// her next departure. It counts for nothing until it's signed. `past_headings` has one for each
// statement that was signed before she was last renamed. `later_sheet` is the later check that's
// being filled in, and `last_terms` are those that her last crew was judged by.
pub type Yacht {
  pub readonly name: Text,
  pub readonly model: Text,
  pub sheet: Survey = Survey {},
  pub readonly terms: Terms,
  pub readonly charter: Charter? = none,
  pub readonly log: List<Entry> = [],
  pub readonly statements: List<Statement> = [],
  past_headings: List<Heading> = [],
  pub later_sheet: Survey = Survey {},
  last_terms: Terms? = none,
}
  // Nothing gets into the log between a departure and its return.
  claim (@charter is not none) == (@log.last() is some(last) and last.is_departure())
  claim if @charter is some(charter) {
    @log.last() is some(last)
      and last.event is :inspection(signed)
      and signed.survey == charter.departure
      and signed.inventory == @terms.inventory
      and signed.signers.skipper == charter.skipper
      and last.day == charter.left_on
  }
  claim is_accounted_for(@log, @statements)
  claim every statement in @statements { is_in_order(statement) }
  claim every entry in @log {
    if entry.event is :later_check(check) { check.statement < @statements.size }
  }
  claim @terms.is_next_id_free()
  claim if @charter is some(charter) { lead_to(charter.corrections, charter.deposit) }
  claim every statement in @statements { lead_to(statement.corrections, statement.deposit) }
  claim @past_headings.size <= @statements.size
  // The log only grows, but for the mark on a repair that's taken back.
  claim every method except [take_back] { @log.starts_with(old @log) }
  // No method rewrites a signed statement, or changes the terms that a crew is out on.
  claim every method { are_kept(old @statements, @statements) }
  // Once a handback is signed, its refund never falls.
  claim every method {
    every at, was in old @statements {
      @statements[at].settlement().refund >= was.settlement().refund
    }
  }
  // Only a later check adds a line to a signed statement.
  claim every method except [sign_later_check] {
    every at, was in old @statements { @statements[at].lines.size == was.lines.size }
  }
  // A later check goes by the terms that her last crew was judged by.
  claim every method except [sign_back] { identical(@last_terms, old @last_terms) }
  claim every method {
    every at in 0..old @statements.size {
      heading_at(at, @past_headings, @name, @model)
        == heading_at(at, old @past_headings, old @name, old @model)
    }
  }
  claim every method {
    if old @charter is not none { identical(@terms, old @terms) }
  }
  // Nor does any list the same gear twice.
  claim every method { not @terms.repeats_a_name(old @terms) }
  // Nor does any put her fuel above €10 a litre, though an earlier release may have.
  claim every method {
    @terms.fuel_price == old @terms.fuel_price or @terms.fuel_price <= 10
  }
  // Nothing is held unless the base asks, and no hold grows by itself.
  claim every method except [hold] {
    if @charter is some(now) {
      every subject, amount in now.holds {
        old @charter is some(was) and was.holds.get(subject) is some(asked) and amount <= asked
      }
    }
  }
  // Only a correction changes a crew's deposit, or its history, on the way to their statement.
  claim every method except [correct_deposit] {
    if old @charter is some(was) {
      if @statements.get(old @statements.size) is some(signed) {
        signed.deposit == was.deposit and signed.corrections == was.corrections
      } else {
        @charter is some(now) and now.deposit == was.deposit and now.corrections == was.corrections
      }
    }
  }

pub Yacht is Json

pub fn Yacht.new(name: Str, model: Str, terms: Terms) -> Yacht {
  require terms.is_next_id_free() and terms.fuel_price <= highest_fuel_price
  claim result.terms.fuel_price <= 10

  Yacht { name, model, terms }
}

pub fn Yacht.is_on_charter(self) -> Bool {
  claim result != (@charter is none)

  @charter is not none
}
