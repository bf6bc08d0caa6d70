// The deposit statement: its lines, the skipper's objections, and how the deposit is divided.
import time
import ./corrections { Correction }
import ./finding { Finding, Subject }
import ./integrity { is_in_order }
import ./money { Amount, Price }

part proofs/later_check
part statement/follow_ups
part statement/later_check

// `agreed` is what the two sides settled on afterward. Until then the money is held.
pub data Objection { text: Text, agreed: Amount? = none }

// The words are kept with the finding, so that a signed statement always reads the same. A line
// that a later check added has the amount of its `hold`, and an objection with no words.
pub data Line {
  finding: Finding,
  title: Text,
  reason: Text,
  objection: Objection? = none,
  lowered_to: Amount? = none,
  hold: Amount? = none,
}

// What the base asks for. A loss that was found later is claimed only up to its hold.
pub fn Line.claimed(self) -> Amount {
  claim result <= @finding.amount()
  claim result == @finding.amount() or result == @hold
  claim if @hold is some(hold) { result <= hold }

  min(@finding.amount(), @hold else @finding.amount())
}

pub fn Line.is_found_later(self) -> Bool { @hold is not none }

pub fn Line.is_disputed(self) -> Bool {
  claim result == (@objection is not none and @objection?.agreed is none)

  @objection is some(objection) and objection.agreed is none
}

// What's owed for this line beyond argument.
pub fn Line.charged(self) -> Amount {
  claim result <= @claimed()
  claim if @is_disputed() { result == 0 }
  claim if @objection is none { result == min(@claimed(), @lowered_to else @claimed()) }

  claim if @objection?.agreed is some(agreed) and agreed <= @claimed() {
    result == min(agreed, @lowered_to else agreed)
  }

  ceiling = min(@claimed(), @lowered_to else @claimed())
  objection = @objection else return ceiling
  min(objection.agreed else 0, ceiling)
}

pub fn Line.disputed(self) -> Amount {
  // An open dispute is over the whole of its line, and no other line has money held for it.
  claim if @is_disputed() { result == @claimed() } else { result == 0 }

  if @is_disputed() { @claimed() } else { 0 }
}

// Money that's kept back until something has been examined. A hold that has ended stays on the
// statement, since the skipper signed for it.
pub data Hold { subject: Subject, title: Text, amount: Amount, is_open: Bool = true }

pub fn Hold.awaiting(self) -> Amount {
  if @is_open { @amount } else { 0 }
}

// A release is of the hold on `only`, or else of every hold.
pub fn Hold.is_ended_by(self, only: Subject?) -> Bool {
  @is_open and (only is none or only == @subject)
}

// What's `held` is either `disputed` or `awaiting` a check. `waived` is whatever the lines come to
// beyond the deposit. The crew doesn't owe that.
pub type Settlement {
  pub readonly deposit: Price,
  pub readonly charged: Amount,
  pub readonly held: Amount,
  pub readonly disputed: Amount,
  pub readonly awaiting: Amount,
  pub readonly refund: Amount,
  pub readonly waived: Amount,
}
  claim @charged + @held + @refund == @deposit
  claim @held == @disputed + @awaiting

// The deposit covers undisputed charges, then disputes, and then holds.
pub fn settle(deposit: Price, lines: [Line], holds: [Hold] = []) -> Settlement {
  spec undisputed = lines.sum(line => line.charged())
  spec objected = lines.sum(line => line.disputed())
  spec kept_back = holds.sum(hold => hold.awaiting())
  claim result.deposit == deposit
  claim result.charged == min(undisputed, deposit)
  claim result.disputed <= objected
  claim result.awaiting == min(kept_back, deposit - result.charged - result.disputed)
  claim result.charged + result.disputed + result.waived == undisputed + objected
  claim result.waived == 0 or result.refund + result.awaiting == 0

  // Whatever is objected to or agreed, the crew is never out by more than the findings and the open
  // holds come to.
  claim result.refund >= deposit - lines.sum(line => line.claimed()) - kept_back

  owed = lines.sum(line => line.charged())
  in_dispute = lines.sum(line => line.disputed())
  charged = min(owed, deposit)
  disputed = min(in_dispute, deposit - charged)
  awaiting = min(holds.sum(hold => hold.awaiting()), deposit - charged - disputed)
  held = disputed + awaiting
  waived = owed + in_dispute - charged - disputed
  Settlement {
    deposit,
    charged,
    held,
    disputed,
    awaiting,
    refund: deposit - charged - held,
    waived,
  }
}

// The yacht, as a statement names her.
pub data Heading { name: Text, model: Text }

// `deposit` is the amount as last corrected. `follow_ups` are in the order that they happened.
pub data Statement {
  skipper: Text,
  left_on: time.Date,
  returned_on: time.Date,
  deposit: Price,
  corrections: List<Correction> = [],
  lines: List<Line>,
  holds: List<Hold> = [],
  remarks: Text,
  follow_ups: List<FollowUp> = [],
}

pub fn Statement.settlement(self) -> Settlement {
  claim result.charged + result.held + result.refund == @deposit
  claim result.charged == min(@lines.sum(line => line.charged()), @deposit)
  claim result.disputed == min(@lines.sum(line => line.disputed()), @deposit - result.charged)
  claim result.refund.units == max(0, @deposit.units - @at_stake())
  claim result.awaiting
    == min(@holds.sum(hold => hold.awaiting()), @deposit - result.charged - result.disputed)

  settle(@deposit, @lines, holds: @holds)
}

pub fn Statement.has_open_hold(self) -> Bool { @holds.any(hold => hold.is_open) }

pub fn Statement.open_holds(self) -> List<Hold> { @holds.filter(hold => hold.is_open) }

// The seventh day after the handback, unless the calendar ends first.
pub fn Statement.last_day_to_check(self) -> time.Date {
  @returned_on.plus_days(7) else @returned_on
}

pub fn Statement.is_overdue(self, today: time.Date) -> Bool {
  claim if @returned_on.plus_days(7) is not none {
    result == (today.day_number() - @returned_on.day_number() > 7)
  }

  today > @last_day_to_check()
}

// The statement as the skipper signed it.
pub fn Statement.as_signed(self) -> Statement {
  Statement {
    ..self,
    lines: @lines.filter(line => not line.is_found_later()).map(line => line.as_signed()),
    holds: @holds.map(hold => Hold { ..hold, is_open: true }),
    follow_ups: [],
  }
}

fn Line.as_signed(self) -> Line {
  Line { ..self, objection: @objection.map(it => Objection { text: it.text }), lowered_to: none }
}

pub fn Statement.has_open_dispute(self) -> Bool { @lines.any(line => line.is_disputed()) }

// All that can happen to a line is that an open dispute gets an agreed amount, or a charge falls.
spec fn Line.keeps(self, was: Line) -> Bool {
  self == Line { ..was, objection: @objection, lowered_to: @lowered_to }
    and @objection?.text == was.objection?.text
    and (was.is_disputed() or (@objection == was.objection and @charged() <= was.charged()))
}

// What was signed stays, and so does each follow-up. No more is ever at stake.
pub spec fn Statement.keeps(self, was: Statement) -> Bool {
  self == Statement { ..was, lines: @lines, holds: @holds, follow_ups: @follow_ups }
    and @lines.size >= was.lines.size
    and (every at, line in was.lines { @lines[at].keeps(line) })
    and (every at in was.lines.size..@lines.size { @lines[at].is_found_later() })
    and @holds.size == was.holds.size
    and (every at, hold in was.holds {
      @holds[at] == hold or @holds[at] == Hold { ..hold, is_open: false }
    })
    and @follow_ups.starts_with(was.follow_ups)
    and @at_stake() <= was.at_stake()
    and (is_in_order(self) or not is_in_order(was))
}

// All that's charged, disputed or held, in cents, before the deposit limits it.
pub spec fn Statement.at_stake(self) -> Int {
  @lines.sum(line => line.charged()).units
    + @lines.sum(line => line.disputed()).units
    + @holds.sum(hold => hold.awaiting()).units
}

pub spec fn are_kept(before: [Statement], after: [Statement]) -> Bool {
  after.size >= before.size and every at, was in before { after[at].keeps(was) }
}
