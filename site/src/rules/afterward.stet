// What can be done about a handback once the crew has gone.
part of yacht

import ./follow_ups { Cause, Denial }

// This can be done at any time, even while she's on charter.
pub fn Yacht.lower(
  edit self,
  today: time.Date,
  statement: Size,
  line: Size,
  to: Amount,
  reason: Str,
  lowered_by: Str,
) {
  if statement >= @statements.size { fail Denial.no_such_charge }
  @statements[statement].lower(today, line, to, reason, lowered_by)
}

pub fn Yacht.has_overdue_hold(self, today: time.Date) -> Bool {
  @statements.any(it => it.has_open_hold() and it.is_overdue(today))
}

pub fn Yacht.expire_holds(edit self, today: time.Date) {
  for edit statement in @statements { statement.expire_holds(today) }
}

fn Yacht.release_holds(edit self, today: time.Date, cause: Cause, only: Subject?) {
  for edit statement in @statements { statement.release(today, cause, only) }
}

pub fn Yacht.release_by_hand(
  edit self,
  today: time.Date,
  statement: Size,
  subject: Subject,
  name: Str,
) {
  signed = @statements.get(statement) else fail Denial.not_held
  if signed.is_overdue(today) or not signed.holds.any(hold => hold.is_ended_by(subject)) {
    fail Denial.not_held
  }

  if name.is_blank() { fail Denial.unnamed }
  @statements[statement].release(today, :by_hand(name), subject)
}
