// What changes a signed statement's figures: a settled dispute, a lowered charge or a released
// hold. The last two go on its list of follow-ups, as a later check does.
part of statement

import time
import ../finding { Subject }
import ../integrity { is_in_order }
import ../money { Amount }
import ../refusal { Refusal }

// `refunded` is what it added to the refund. That's less than was given up, if some of that was
// beyond the deposit.
pub data FollowUp { day: time.Date, act: Act, refunded: Amount }

pub type Act = lowering(Lowering) | release(Release) | check(LaterCheckReport)

pub data Lowering { title: Text, from: Amount, to: Amount, reason: Text, lowered_by: Text }

// `amount` is the whole of the hold.
pub data Release { title: Text, amount: Amount, cause: Cause }

pub type Cause = time | departure | repair | by_hand(name: Text)

pub spec fn Statement.can_agree(self, position: Size, agreed: Amount) -> Bool {
  @lines.get(position) is some(line) and line.is_disputed() and agreed <= line.claimed()
}

// Whether this is `was` with one dispute settled, and every word and figure otherwise the same.
pub spec fn Statement.is_agreement_on(
  self,
  was: Statement,
  position: Size,
  agreed: Amount,
) -> Bool {
  @keeps(was)
    and identical(self, Statement { ..was, lines: @lines })
    and @lines.size == was.lines.size
    and position < @lines.size
    and @lines[position].objection?.agreed == agreed
    and @lines[position].lowered_to == was.lines[position].lowered_to
    and every at in 0..@lines.size { at == position or @lines[at] == was.lines[at] }
}

// Ends the dispute over one line.
pub fn Statement.agree(edit self, position: Size, agreed: Amount) {
  claim succeeds == (old self).can_agree(position, agreed)
  claim if fails { identical(self, old self) } else { @is_agreement_on(old self, position, agreed) }
  claim @settlement().refund >= (old self).settlement().refund
  claim if succeeds and is_in_order(old self) {
    @lines[position].charged() == agreed and not @lines[position].is_disputed()
  }

  if position >= @lines.size or not @lines[position].is_disputed() { fail Refusal.not_in_dispute }

  claimed = @lines[position].claimed()
  if agreed > claimed { fail Refusal.more_than_claimed(claimed) }
  if edit @lines[position].objection is some(objection) { objection.agreed = agreed }
}

pub spec fn Statement.can_lower(self, position: Size, to: Amount) -> Bool {
  @lines.get(position) is some(line) and not line.is_disputed() and to < line.charged()
}

// Whether this is `was` with one charge lowered and that listed, and its other lines the same.
pub spec fn Statement.is_lowering_on(
  self,
  was: Statement,
  day: time.Date,
  position: Size,
  to: Amount,
  reason: Str,
  lowered_by: Str,
) -> Bool {
  @keeps(was)
    and @lines.size == was.lines.size
    and position < @lines.size
    and @lines[position].charged() == to
    and (every at in 0..@lines.size { at == position or @lines[at] == was.lines[at] })
    and (was.is_overdue(day) or identical(@holds, was.holds))
    and @follow_ups.size > was.follow_ups.size
    and @follow_ups.last() is some(last)
    and last.day == day
    and last.act is :lowering(listed)
    and (listed.from, listed.to) == (was.lines[position].charged(), to)
    and listed.reason == reason
    and listed.lowered_by == lowered_by
}

// Whether this is `was` with its lines the same, and with the holds that `only` takes in released.
// Each release is listed.
pub spec fn Statement.is_release_of(self, was: Statement, only: Subject?) -> Bool {
  @keeps(was)
    and identical(@lines, was.lines)
    and (every at, hold in was.holds {
      @holds[at].is_open == (hold.is_open and not hold.is_ended_by(only))
    })
    and @follow_ups.size == was.follow_ups.size + was.holds.count(hold => hold.is_ended_by(only))
}

// Once the time is up, any release is of every hold.
pub spec fn Statement.is_release_on(self, was: Statement, day: time.Date, only: Subject?) -> Bool {
  @is_release_of(was, if was.is_overdue(day) { none } else { only })
}

pub fn Statement.lower(
  edit self,
  today: time.Date,
  position: Size,
  to: Amount,
  reason: Str,
  lowered_by: Str,
) {
  spec was = old self
  claim succeeds
    == (was.can_lower(position, to) and not reason.is_blank() and not lowered_by.is_blank())
  claim if fails {
    identical(self, was)
  } else {
    @is_lowering_on(was, today, position, to, reason, lowered_by)
  }

  line = @lines.get(position) else fail Refusal.unknown_charge
  if line.is_disputed() { fail Refusal.in_dispute }
  if to >= line.charged() { fail Refusal.not_lower }
  if reason.is_blank() or lowered_by.is_blank() { fail Refusal.lowering_unexplained }
  lowering = Lowering { title: line.title, from: line.charged(), to, reason, lowered_by }
  @expire_holds(today)
  refund = @settlement().refund
  @lines[position].lowered_to = to
  @note(today, :lowering(lowering), refund)
}

// `refund` is what it was before the act.
fn Statement.note(edit self, day: time.Date, act: Act, refund: Amount) {
  @follow_ups.push(FollowUp { day, act, refunded: @settlement().refund - refund })
}

// The release is dated the day that it fell due, however late it's noticed.
pub fn Statement.expire_holds(edit self, today: time.Date) {
  claim if (old self).is_overdue(today) {
    @is_release_of(old self, none)
  } else {
    identical(self, old self)
  }

  if @is_overdue(today) {
    @end_holds(@last_day_to_check().plus_days(1) else panic("today is later still"), :time, none)
  }
}

// Releases the hold on `only`, or else every hold, unless time already has.
pub fn Statement.release(edit self, today: time.Date, cause: Cause, only: Subject?) {
  claim @is_release_on(old self, today, only)

  if @is_overdue(today) { @expire_holds(today) } else { @end_holds(today, cause, only) }
}

fn Statement.end_holds(edit self, day: time.Date, cause: Cause, only: Subject?) {
  spec was = old self
  claim @is_release_of(was, only)

  for at in 0..@holds.size {
    // The holds before `at` have been dealt with, and the rest are as they were.
    invariant @keeps(was) and identical(@lines, was.lines)
    invariant every it, hold in was.holds {
      @holds[it].is_open == (hold.is_open and not (it < at and hold.is_ended_by(only)))
    }

    invariant @follow_ups.size
      == was.follow_ups.size + was.holds[..at].count(hold => hold.is_ended_by(only))

    if not @holds[at].is_ended_by(only) { continue }
    refund = @settlement().refund
    @holds[at].is_open = false
    @note(
      day,
      :release(Release { title: @holds[at].title, amount: @holds[at].amount, cause }),
      refund,
    )
  }
}

// What a release would add to the refund.
pub fn Statement.freed_by(self, only: Subject?) -> Amount {
  left = @holds.filter(hold => not hold.is_ended_by(only))
  settle(@deposit, @lines, holds: left).refund - @settlement().refund
}
