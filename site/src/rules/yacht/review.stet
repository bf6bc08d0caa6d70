// A return that's still to be signed: its draft statement, and what the review can change in that.
part of yacht

import time
import ../assessment { are_fair, lines_for }
import ../comparison { Comparison }
import ../corrections { Correction }
import ../finding { Subject }
import ../holds { are_as_asked, hold_limit, holds_for }
import ../money { Amount, Price }
import ../refusal { Refusal }
import ../statement { Statement }

pub fn Yacht.comparison(self) -> Comparison? {
  claim (result is none) == (@charter is none)
  claim if result is some(it) {
    @charter is some(charter) and identical(it, Comparison {
      terms: @terms,
      log: @log,
      left_on: charter.left_on,
      departure: charter.departure,
      back: @sheet,
    })
  }

  Charter { left_on, departure, .. } = try @charter
  Comparison { terms: @terms, log: @log, left_on, departure, back: @sheet }
}

// Whether a statement is this charter's, and asks for just what the sheet shows to be due.
pub spec fn Yacht.is_right_statement(self, statement: Statement) -> Bool {
  @charter is some(charter)
    and @comparison() is some(comparison)
    and statement.skipper == charter.skipper
    and statement.left_on == charter.left_on
    and statement.deposit == charter.deposit
    and statement.corrections == charter.corrections
    and statement.remarks == charter.remarks.trim()
    and are_fair(statement.lines, comparison, charter.objections)
    and are_as_asked(statement.holds, comparison, charter.holds)
    and statement.follow_ups.is_empty()
}

// The statement as it would be if the return were signed now.
pub fn Yacht.draft(self, today: time.Date) -> Statement? {
  claim (result is none) == (@charter is none)
  claim if result is some(statement) {
    @is_right_statement(statement) and statement.returned_on == today
  }

  (charter, comparison) = (try @charter, try @comparison())
  Statement {
    skipper: charter.skipper,
    left_on: charter.left_on,
    returned_on: today,
    deposit: charter.deposit,
    corrections: charter.corrections,
    lines: lines_for(comparison, charter.objections),
    holds: holds_for(comparison, charter.holds),
    remarks: charter.remarks.trim(),
  }
}

pub fn Yacht.correct_deposit(
  edit self,
  today: time.Date,
  deposit: Price,
  reason: Str,
  corrected_by: Str,
) {
  claim succeeds
    == (old @charter is some(was)
      and deposit != was.deposit
      and not reason.is_blank()
      and not corrected_by.is_blank())
  claim if fails { identical(self, old self) }

  // It goes after the earlier corrections, and nothing but the deposit changes with it.
  claim if succeeds and old @charter is some(was) {
    made = Correction { day: today, from: was.deposit, to: deposit, reason, corrected_by }
    @charter is some(now)
      and identical(now.corrections, was.corrections + [made])
      and identical(now, Charter { ..was, deposit, corrections: now.corrections })
      and identical(self, Yacht { ..old self, charter: @charter })
  }

  from = @charter?.deposit else fail Refusal.in_port
  if deposit == from { fail Refusal.same_deposit }
  if reason.is_blank() or corrected_by.is_blank() { fail Refusal.correction_unexplained }
  if edit @charter is some(charter) {
    charter.corrections.push(Correction { day: today, from, to: deposit, reason, corrected_by })
    charter.deposit = deposit
  }
}

pub fn Yacht.start_clock(edit self, now: Moment) {
  claim identical(self, Yacht { ..old self, charter: @charter })
    and (@charter is none) == (old @charter is none)
  claim if old @charter is some(was) {
    identical(@charter, some(Charter { ..was, started: was.started else now }))
  }

  if edit @charter is some(charter) and charter.started is none { charter.started = now }
}

// With no text, this withdraws the objection.
pub fn Yacht.object(edit self, subject: Subject, text: Str?) {
  claim identical(self, Yacht { ..old self, charter: @charter })
    and (@charter is none) == (old @charter is none)
  claim if old @charter is some(was) and @charter is some(now) {
    identical(now, Charter { ..was, objections: now.objections })
      and (if text is some(words) {
        now.objections.get(subject) == words
      } else {
        not now.objections.has(subject)
      })
      and every other: Subject {
        other == subject or now.objections.get(other) == was.objections.get(other)
      }
  }

  if edit @charter is some(charter) {
    if text is some(words) {
      charter.objections[subject] = words
    } else {
      _ = charter.objections.swap_remove(subject)
    }
  }
}

// Whether this is `was` with that much asked for one thing, and nothing else changed.
spec fn Yacht.asks_for(self, was: Yacht, subject: Subject, amount: Amount?) -> Bool {
  identical(self, Yacht { ..was, charter: @charter })
    and @charter is some(now)
    and was.charter is some(then)
    and identical(now, Charter { ..then, holds: now.holds })
    and every it: Subject {
      now.holds.get(it) == if it == subject { amount } else { then.holds.get(it) }
    }
}

pub fn Yacht.hold(edit self, subject: Subject, amount: Amount) {
  claim succeeds == ((old self).comparison() is some(it) and 0 < amount <= hold_limit(it, subject))
  claim if fails { identical(self, old self) } else { @asks_for(old self, subject, amount) }

  limit = hold_limit(@comparison() else fail Refusal.in_port, subject)
  if amount == 0 { fail Refusal.hold_of_zero }
  if amount > limit { fail Refusal.hold_over_limit }
  if edit @charter is some(charter) { charter.holds[subject] = amount }
}

pub fn Yacht.drop_hold(edit self, subject: Subject) {
  claim if old @charter is none {
    identical(self, old self)
  } else {
    @asks_for(old self, subject, none)
  }

  if edit @charter is some(charter) { _ = charter.holds.swap_remove(subject) }
}

// A draft never holds more than the limit. This is for after each change to the sheet, so that a
// hold which has shrunk doesn't grow back unasked.
pub fn Yacht.shrink_holds(edit self) {
  claim identical(self, Yacht { ..old self, charter: @charter })
  claim if old @charter is some(was) and (old self).comparison() is some(comparison) {
    @charter is some(now)
      and identical(now, Charter { ..was, holds: now.holds })
      and every subject, asked in was.holds {
        (now.holds.get(subject) else 0) == min(asked, hold_limit(comparison, subject))
      }
  }

  asked = @charter?.holds else return
  if asked.is_empty() { return }
  shrunk = Map.of(holds_for(@comparison() else return, asked), hold => (hold.subject, hold.amount))
  if edit @charter is some(charter) { charter.holds = shrunk }
}

pub fn Yacht.set_remarks(edit self, remarks: Str) {
  claim identical(self, Yacht { ..old self, charter: @charter })
    and (@charter is none) == (old @charter is none)
  claim if old @charter is some(was) { identical(@charter, some(Charter { ..was, remarks })) }

  if edit @charter is some(charter) { charter.remarks = remarks }
}
