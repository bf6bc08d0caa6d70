// Settling a dispute, lowering a charge and releasing holds, on one of her signed statements.
// statement/follow_ups.stet has what each does to the statement.
part of yacht

import time
import ../finding { Subject }
import ../integrity { keeping_keeps_account }
import ../money { Amount }
import ../refusal { Refusal }
import ../statement { Cause, Statement }

// Her log and everything else are as they were, but for one statement.
spec fn Yacht.changes_only(self, statement: Size, was: Yacht) -> Bool {
  identical(self, Yacht { ..was, statements: @statements })
    and @statements.size == was.statements.size
    and every at, signed in was.statements { at == statement or identical(@statements[at], signed) }
}

spec fn are_released(
  before: [Statement],
  after: [Statement],
  day: time.Date,
  only: Subject?,
) -> Bool {
  after.size == before.size and every at, was in before { after[at].is_release_on(was, day, only) }
}

pub fn Yacht.agree(edit self, statement: Size, line: Size, agreed: Amount) {
  spec before = old @statements
  claim succeeds == (before.get(statement) is some(signed) and signed.can_agree(line, agreed))
  claim if fails { identical(self, old self) }
  claim if succeeds {
    @statements[statement].is_agreement_on(before[statement], line, agreed)
  }

  claim identical(self, Yacht { ..old self, statements: @statements })
    and @statements.size == before.size
  claim every at in 0..before.size { at == statement or identical(@statements[at], before[at]) }

  if statement >= @statements.size { fail Refusal.not_in_dispute }
  @statements[statement].agree(line, agreed)
}

// This can be done at any time, even while she's on charter.
pub fn Yacht.lower(
  edit self,
  today: time.Date,
  statement: Size,
  line: Size,
  to: Amount,
  reason: Str,
  lowered_by: Str,
) {
  spec before = old @statements
  claim succeeds
    == (before.get(statement) is some(signed)
      and signed.can_lower(line, to)
      and not reason.is_blank()
      and not lowered_by.is_blank())
  claim if fails { identical(self, old self) }
  claim if succeeds {
    @statements[statement].is_lowering_on(before[statement], today, line, to, reason, lowered_by)
  }

  claim @changes_only(statement, old self)

  if statement >= @statements.size { fail Refusal.unknown_charge }
  @statements[statement].lower(today, line, to, reason, lowered_by)
  proof keeping_keeps_account(@log, before, @statements)
}

pub fn Yacht.has_overdue_hold(self, today: time.Date) -> Bool {
  @statements.any(it => it.has_open_hold() and it.is_overdue(today))
}

pub fn Yacht.expire_holds(edit self, today: time.Date) {
  spec before = old @statements
  claim identical(self, Yacht { ..old self, statements: @statements })
    and @statements.size == before.size
  claim every at, was in before {
    if was.is_overdue(today) {
      @statements[at].is_release_of(was, none)
    } else {
      identical(@statements[at], was)
    }
  }

  for edit statement in @statements { statement.expire_holds(today) }
  proof keeping_keeps_account(@log, before, @statements)
}

fn Yacht.release_holds(edit self, today: time.Date, cause: Cause, only: Subject?) {
  spec before = old @statements
  claim identical(self, Yacht { ..old self, statements: @statements })
  claim are_released(before, @statements, today, only)

  for edit statement in @statements { statement.release(today, cause, only) }
  proof keeping_keeps_account(@log, before, @statements)
}

pub fn Yacht.release_by_hand(
  edit self,
  today: time.Date,
  statement: Size,
  subject: Subject,
  name: Str,
) {
  spec before = old @statements
  claim succeeds
    == (before.get(statement) is some(it)
      and not it.is_overdue(today)
      and (any hold in it.holds { hold.is_open and hold.subject == subject })
      and not name.is_blank())
  claim if fails {
    identical(self, old self)
  } else {
    @statements[statement].is_release_of(before[statement], subject)
  }

  claim @changes_only(statement, old self)

  signed = @statements.get(statement) else fail Refusal.hold_ended
  if signed.is_overdue(today) or not signed.holds.any(hold => hold.is_ended_by(subject)) {
    fail Refusal.hold_ended
  }

  if name.is_blank() { fail Refusal.own_name_missing }
  @statements[statement].release(today, :by_hand(name), subject)
}
