// What can be done about a handback once the crew has gone.
part of yacht

import ./decisions { decisions }
import ./follow_ups { Cause, Denial }
import ./log { LaterCheck, later_checks }
import ./survey { Spot, all_spots }

// This can be done at any time, even while she's on charter.
pub fn Yacht.lower(
  edit self,
  today: time.Date,
  statement: Size,
  line: Size,
  to: Amount,
  reason: Str,
  lowered_by: Str,
) {
  if statement >= @statements.size { fail Denial.no_such_charge }
  @statements[statement].lower(today, line, to, reason, lowered_by)
}

pub fn Yacht.has_overdue_hold(self, today: time.Date) -> Bool {
  @statements.any(it => it.has_open_hold() and it.is_overdue(today))
}

pub fn Yacht.expire_holds(edit self, today: time.Date) {
  for edit statement in @statements { statement.expire_holds(today) }
}

fn Yacht.release_holds(edit self, today: time.Date, cause: Cause, only: Subject?) {
  for edit statement in @statements { statement.release(today, cause, only) }
}

pub fn Yacht.release_by_hand(
  edit self,
  today: time.Date,
  statement: Size,
  subject: Subject,
  name: Str,
) {
  signed = @statements.get(statement) else fail Denial.not_held
  if signed.is_overdue(today) or not signed.holds.any(hold => hold.is_ended_by(subject)) {
    fail Denial.not_held
  }

  if name.is_blank() { fail Denial.unnamed }
  @statements[statement].release(today, :by_hand(name), subject)
}

// Where her last return is in the log, unless she has left since.
fn Yacht.returned_at(self) -> Size? {
  at = try @log.find_last_where(entry => entry.event is :inspection(_))
  if @log[at].statement() is none { none } else { at }
}

// That return as it was judged, with all that its later checks have found.
pub fn Yacht.last_return(self) -> Comparison? {
  at = try @returned_at()
  left = try @log[..at].last()
  (:inspection(departure), :inspection(back)) = (left.event, @log[at].event) else return none

  // An earlier release kept no terms. It held no money either, so no price is needed.
  terms = Terms { ..(@last_terms else @terms), inventory: back.inventory }
  Comparison {
    terms,
    log: @log[..at],
    left_on: left.day,
    departure: departure.survey,
    back: back.as_seen(later_checks(@log)),
  }
}

// What a later check of this statement can still record.
pub fn Yacht.left_to_check(self, statement: Size, today: time.Date) -> List<Spot> {
  if statement + 1 != @statements.size or @statements[statement].is_overdue(today) { return [] }
  (some(at), some(judged)) = (@returned_at(), @last_return()) else return []
  all_spots().filter(spot => {
    not judged.back.has_seen(spot)
      and not (spot is :part(part) and @log[at..].any(entry => entry.repairs(part)))
  })
}

pub fn Yacht.is_restocked_since_return(self) -> Bool {
  at = @returned_at() else return false
  @log[at..].any(entry => entry.event is :restock(_))
}

// What signing the later sheet would record.
pub fn Yacht.visit(self, statement: Size, today: time.Date) -> Survey {
  var found = Survey {}
  for spot in @left_to_check(statement, today) { found.take_in(@later_sheet, spot) }
  found
}

// The statement as it would be if the later sheet were signed now.
pub fn Yacht.after_visit(self, statement: Size, today: time.Date, checker: Str) -> Statement? {
  var checked = try @statements.get(statement)
  found = @visit(statement, today)
  examined = all_spots().filter(spot => found.has_seen(spot)).map(spot => Text(spot.label()))
  checked.take_in(today, checker, examined, decisions(try @last_return(), found))
  checked
}

// Signs a later check, if `shown` is still what it would record.
pub fn Yacht.sign_check(edit self, today: time.Date, statement: Size, shown: Survey, checker: Str) {
  if @left_to_check(statement, today).is_empty() { fail Denial.too_late }
  found = @visit(statement, today)
  if found != shown { fail Denial.changed }
  if found.checks_done() == 0 { fail Denial.nothing_seen }
  if checker.is_blank() { fail Denial.unnamed }
  @statements[statement] =
    @after_visit(statement, today, checker) else panic("she has a return to check")
  @log.push(Entry { day: today, event: :later_check(LaterCheck { statement, checker, found }) })
  @later_sheet = Survey {}
}
