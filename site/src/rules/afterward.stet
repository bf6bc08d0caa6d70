// What can be done about a handback once the crew has gone.
part of yacht

import ./follow_ups { Denial }

// This can be done at any time, even while she's on charter.
pub fn Yacht.lower(
  edit self,
  today: time.Date,
  statement: Size,
  line: Size,
  to: Amount,
  reason: Str,
  lowered_by: Str,
) {
  if statement >= @statements.size { fail Denial.no_such_charge }
  @statements[statement].lower(today, line, to, reason, lowered_by)
}
