// Why acting on a later check's decisions ends the right holds, and makes the right claims.
part of statement

import ../assessment { amount_due, is_undecided }
import ../comparison { Comparison }

proof fn applying_follows_check(
  now: Statement,
  was: Statement,
  decided: [Decision],
  before: Comparison,
  after: Comparison,
) {
  require now.keeps(was)
    and now.lines.starts_with(was.lines)
    and now.follow_ups.size == was.follow_ups.size + 1
  require now.has_applied(was, decided, was.holds.size)
  require are_right(decided, before, after)

  claim follows_check(now, was, before, after)

  prove every hold in was.holds { is_decided_rightly(hold, decided, before, after) } by {
    decision_is_right(hold, decided, before, after)
  }

  prove every at, hold in was.holds {
    if hold.is_open and is_undecided(before, hold.subject) {
      now.holds[at].is_open == is_undecided(after, hold.subject)
    }
  }

  prove every at in was.lines.size..now.lines.size {
    any hold in was.holds { is_claim_on(now.lines[at], hold, after) }
  }

  prove every hold in was.holds {
    if hold.is_open and is_undecided(before, hold.subject) and amount_due(after, hold.subject) > 0 {
      any it in was.lines.size..now.lines.size { is_claim_on(now.lines[it], hold, after) }
    }
  } by {
    if decision_for(decided, hold) is some(decision) and decision.finding.amount() > 0 {
      prove is_claim_on(claim_for(decision, hold.amount), hold, after)
      prove any it in was.lines.size..now.lines.size {
        identical(now.lines[it], claim_for(decision, hold.amount))
      }
    }
  }
}

spec fn is_decided_rightly(
  hold: Hold,
  decided: [Decision],
  before: Comparison,
  after: Comparison,
) -> Bool {
  match decision_for(decided, hold) {
    some(decision) => not is_undecided(after, hold.subject)
      and (decision.finding.amount() > 0) == (amount_due(after, hold.subject) > 0)
      and if decision.finding.amount() > 0 {
        is_claim_on(claim_for(decision, hold.amount), hold, after)
      }
    none => if hold.is_open and is_undecided(before, hold.subject) {
      is_undecided(after, hold.subject) and amount_due(after, hold.subject) == 0
    }
  }
}

proof fn decision_is_right(hold: Hold, decided: [Decision], before: Comparison, after: Comparison) {
  require are_right(decided, before, after)

  claim is_decided_rightly(hold, decided, before, after)

  prove if is_undecided(after, hold.subject) { amount_due(after, hold.subject) == 0 }
}
