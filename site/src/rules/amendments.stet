// The follow-ups that change a signed statement's figures. Each goes on its list.
part of statement

import ./follow_ups { Act, Cause, Decision, Denial, Lowering, Outcome, Release, Visit }

pub fn Statement.lower(
  edit self,
  today: time.Date,
  position: Size,
  to: Amount,
  reason: Str,
  lowered_by: Str,
) {
  line = @lines.get(position) else fail Denial.no_such_charge
  if line.is_disputed() { fail Denial.in_dispute }
  if to >= line.charged() { fail Denial.not_lower }
  if reason.is_blank() or lowered_by.is_blank() { fail Denial.unexplained }
  lowering = Lowering { title: line.title, from: line.charged(), to, reason, lowered_by }
  @expire_holds(today)
  refund = @settlement().refund
  @lines[position].lowered_to = to
  @note(today, :lowering(lowering), refund)
}

// `refund` is what it was before the act.
fn Statement.note(edit self, day: time.Date, act: Act, refund: Amount) {
  @follow_ups.push(FollowUp { day, act, refunded: @settlement().refund - refund })
}

// The release is dated the day that it fell due, however late it's noticed.
pub fn Statement.expire_holds(edit self, today: time.Date) {
  if @is_overdue(today) {
    @end_holds(@last_day_to_check().plus_days(1) else panic("today is later still"), :time, none)
  }
}

// Releases the hold on `only`, or else every hold, unless time already has.
pub fn Statement.release(edit self, today: time.Date, cause: Cause, only: Subject?) {
  @expire_holds(today)
  @end_holds(today, cause, only)
}

fn Statement.end_holds(edit self, day: time.Date, cause: Cause, only: Subject?) {
  for at in 0..@holds.size {
    if not @holds[at].is_ended_by(only) { continue }
    refund = @settlement().refund
    @holds[at].is_open = false
    @note(
      day,
      :release(Release { title: @holds[at].title, amount: @holds[at].amount, cause }),
      refund,
    )
  }
}

// What a release would add to the refund.
pub fn Statement.freed_by(self, only: Subject?) -> Amount {
  left = @holds.filter(hold => not hold.is_ended_by(only))
  settle(@deposit, @lines, holds: left).refund - @settlement().refund
}

// Ends the hold on each thing that's been decided, and claims its loss out of that hold.
pub fn Statement.take_in(
  edit self,
  today: time.Date,
  checker: Str,
  examined: [Text],
  decisions: [Decision],
) {
  outcomes = decisions.map(it => {
    hold = @holds.first_where(hold => hold.is_ended_by(it.finding.subject))?.amount else 0
    Outcome {
      subject: it.finding.subject,
      title: it.title,
      seen: it.seen,
      hold,
      claimed: min(hold, it.finding.amount()),
    }
  })

  refund = @settlement().refund
  for at in 0..@holds.size {
    decision = decisions.first_where(it => @holds[at].is_ended_by(it.finding.subject)) else continue
    @holds[at].is_open = false
    if decision.finding.amount() > 0 { @lines.push(claim_for(decision, @holds[at].amount)) }
  }

  @note(today, :check(Visit { checker, examined, outcomes }), refund)
}

// The skipper hasn't signed for a claim, so it starts as a dispute.
fn claim_for(decision: Decision, hold: Amount) -> Line {
  Decision { finding, title, reason, .. } = decision
  Line { finding, title, reason, objection: Objection { text: "" }, hold }
}
