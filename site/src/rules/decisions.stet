// What a later check decides, by judging the return again with what it found.
import time
import ./assessment { amount_due, is_crews_doing, is_undecided, judge, subjects }
import ./comparison { Comparison }
import ./finding { Subject }
import ./follow_ups { Decision }
import ./reasons
import ./statement { Hold, Line, Statement, claim_for, decision_for }
import ./survey { Survey, all_spots }

// Each new line is a dispute, for what the return would have charged, up to a hold that was open
// and has now ended. Each hold that `after` decides has ended, with its claim if there's a loss,
// and no other has.
pub spec fn follows_check(
  now: Statement,
  was: Statement,
  before: Comparison,
  after: Comparison,
) -> Bool {
  opaque

  now.keeps(was)
    and now.lines.starts_with(was.lines)
    and now.follow_ups.size == was.follow_ups.size + 1
    and (every at in was.lines.size..now.lines.size {
      any hold in was.holds { is_claim_on(now.lines[at], hold, after) }
    })
    and every at, hold in was.holds {
      if hold.is_open and is_undecided(before, hold.subject) {
        now.holds[at].is_open == is_undecided(after, hold.subject)
          and if amount_due(after, hold.subject) > 0 {
            any it in was.lines.size..now.lines.size { is_claim_on(now.lines[it], hold, after) }
          }
      }
    }
}

spec fn is_claim_on(line: Line, hold: Hold, after: Comparison) -> Bool {
  opaque

  hold.is_open
    and line.is_disputed()
    and line.finding.subject == hold.subject
    and is_crews_doing(after, hold.subject)
    and line.claimed().units == min(hold.amount.units, amount_due(after, hold.subject))
}

// The statement, once a later check has `found` more than the return that's judged in `before`.
pub fn checked(
  was: Statement,
  before: Comparison,
  found: Survey,
  today: time.Date,
  checker: Str,
) -> Statement {
  claim result.keeps(was) and follows_check(result, was, before, before.with_later(found))

  after = before.with_later(found)
  examined = all_spots().filter(spot => found.has_seen(spot)).map(spot => Text(spot.label()))
  decided = decisions(before, after)
  var now = copy was
  now.take_in(today, checker, examined, decided)
  proof taking_in_follows_check(now, was, decided, before, after)
  now
}

proof fn taking_in_follows_check(
  now: Statement,
  was: Statement,
  decided: [Decision],
  before: Comparison,
  after: Comparison,
) {
  require now.keeps(was)
    and now.lines.starts_with(was.lines)
    and now.follow_ups.size == was.follow_ups.size + 1
  require now.has_taken_in(was, decided, was.holds.size)
  require are_right(decided, before, after)

  claim follows_check(now, was, before, after)

  prove every hold in was.holds { is_decided_rightly(hold, decided, before, after) } by {
    decision_is_right(hold, decided, before, after)
  }

  prove every at, hold in was.holds {
    if hold.is_open and is_undecided(before, hold.subject) {
      now.holds[at].is_open == is_undecided(after, hold.subject)
    }
  }

  prove every at in was.lines.size..now.lines.size {
    any hold in was.holds { is_claim_on(now.lines[at], hold, after) }
  }

  prove every hold in was.holds {
    if hold.is_open and is_undecided(before, hold.subject) and amount_due(after, hold.subject) > 0 {
      any it in was.lines.size..now.lines.size { is_claim_on(now.lines[it], hold, after) }
    }
  } by {
    if decision_for(decided, hold) is some(decision) and decision.finding.amount() > 0 {
      prove is_claim_on(claim_for(decision, hold.amount), hold, after)
      prove any it in was.lines.size..now.lines.size {
        identical(now.lines[it], claim_for(decision, hold.amount))
      }
    }
  }
}

spec fn is_decided_rightly(
  hold: Hold,
  decided: [Decision],
  before: Comparison,
  after: Comparison,
) -> Bool {
  match decision_for(decided, hold) {
    some(decision) => not is_undecided(after, hold.subject)
      and (decision.finding.amount() > 0) == (amount_due(after, hold.subject) > 0)
      and if decision.finding.amount() > 0 {
        is_claim_on(claim_for(decision, hold.amount), hold, after)
      }
    none => if hold.is_open and is_undecided(before, hold.subject) {
      is_undecided(after, hold.subject) and amount_due(after, hold.subject) == 0
    }
  }
}

proof fn decision_is_right(hold: Hold, decided: [Decision], before: Comparison, after: Comparison) {
  require are_right(decided, before, after)

  claim is_decided_rightly(hold, decided, before, after)

  prove if is_undecided(after, hold.subject) { amount_due(after, hold.subject) == 0 }
}

spec fn is_right(decision: Decision, judged: Comparison) -> Bool {
  subject = decision.finding.subject
  not is_undecided(judged, subject)
    and decision.finding.amount().units == amount_due(judged, subject)
    and decision.finding.verdict.is_chargeable == is_crews_doing(judged, subject)
}

spec fn are_right(decided: [Decision], before: Comparison, after: Comparison) -> Bool {
  (every decision in decided { is_right(decision, after) }) and every subject: Subject {
    if is_undecided(before, subject) and not is_undecided(after, subject) {
      any decision in decided { decision.finding.subject == subject }
    }
  }
}

fn decisions(before: Comparison, after: Comparison) -> List<Decision> {
  proved require identical(before.terms, after.terms)
  claim are_right(result, before, after)

  subjects(before).filter_map(subject => decision_on(subject, before, after))
}

// Gear that was already found missing is mentioned again if some turns up where it doesn't fit.
fn decision_on(subject: Subject, before: Comparison, after: Comparison) -> Decision? {
  claim if result is some(decision) {
    decision.finding.subject == subject and is_right(decision, after)
  }

  claim if identical(before.terms, after.terms)
      and is_undecided(before, subject)
      and not is_undecided(after, subject) {
    result is not none
  }

  (was, finding) = (try judge(before, subject), try judge(after, subject))
  has_turned_up = finding.cost < was.cost
  if finding.verdict == :not_examined or (was.verdict != :not_examined and not has_turned_up) {
    return none
  }

  seen = reasons.in_brief(after, subject)
  Decision {
    finding,
    title: reasons.title(after, subject),
    seen: if has_turned_up {
      "{seen}, which is more than when it was judged missing"
    } else {
      seen
    },
    reason: reasons.reason(after, finding, seen_at: "the later check"),
  }
}
