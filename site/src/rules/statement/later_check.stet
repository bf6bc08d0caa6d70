// What a later check does to a statement. The return is judged again with what the check found, and
// each hold that this decides is claimed or released.
part of statement

import time
import ../assessment { amount_due, is_crews_doing, is_undecided, judge, subjects }
import ../comparison { Comparison }
import ../finding { Finding, Subject }
import ../money { Amount }
import ../reasons
import ../survey { Survey, all_spots }

// A later check, as its statement lists it. Her log has the LaterCheck itself.
pub data LaterCheckReport { checker: Text, examined: List<Text>, outcomes: List<Outcome> }

// What a later check decided about one thing. `hold` is what was still held for it, if anything,
// and whatever of that isn't `claimed` is released.
pub data Outcome { subject: Subject, title: Text, seen: Text, hold: Amount, claimed: Amount }
  where @claimed <= @hold

// A finding that a later check has made. `seen` is it in a few words, and `reason` is for a claim.
data Decision { finding: Finding, title: Text, seen: Text, reason: Text }

// Each new line is a dispute, for what the return would have charged, up to a hold that was open
// and has now ended. Each hold that `after` decides has ended, with its claim if there's a loss,
// and no other has.
pub spec fn follows_check(
  now: Statement,
  was: Statement,
  before: Comparison,
  after: Comparison,
) -> Bool {
  opaque

  now.keeps(was)
    and now.lines.starts_with(was.lines)
    and now.follow_ups.size == was.follow_ups.size + 1
    and (every at in was.lines.size..now.lines.size {
      any hold in was.holds { is_claim_on(now.lines[at], hold, after) }
    })
    and every at, hold in was.holds {
      if hold.is_open and is_undecided(before, hold.subject) {
        now.holds[at].is_open == is_undecided(after, hold.subject)
          and if amount_due(after, hold.subject) > 0 {
            any it in was.lines.size..now.lines.size { is_claim_on(now.lines[it], hold, after) }
          }
      }
    }
}

spec fn is_claim_on(line: Line, hold: Hold, after: Comparison) -> Bool {
  opaque

  hold.is_open
    and line.is_disputed()
    and line.finding.subject == hold.subject
    and is_crews_doing(after, hold.subject)
    and line.claimed().units == min(hold.amount.units, amount_due(after, hold.subject))
}

// The statement, once a later check has `found` more than the return that's judged in `before`.
pub fn Statement.with_later_check(
  self,
  before: Comparison,
  found: Survey,
  today: time.Date,
  checker: Str,
) -> Statement {
  claim result.keeps(self) and follows_check(result, self, before, before.with_later(found))

  after = before.with_later(found)
  examined = all_spots().filter(spot => found.has_seen(spot)).map(spot => Text(spot.label()))
  decided = decide(before, after)
  var now = copy self
  now.apply_decisions(today, checker, examined, decided)
  proof applying_follows_check(now, self, decided, before, after)
  now
}

spec fn is_right(decision: Decision, judged: Comparison) -> Bool {
  subject = decision.finding.subject
  not is_undecided(judged, subject)
    and decision.finding.amount().units == amount_due(judged, subject)
    and decision.finding.verdict.is_chargeable == is_crews_doing(judged, subject)
}

spec fn are_right(decided: [Decision], before: Comparison, after: Comparison) -> Bool {
  (every decision in decided { is_right(decision, after) }) and every subject: Subject {
    if is_undecided(before, subject) and not is_undecided(after, subject) {
      any decision in decided { decision.finding.subject == subject }
    }
  }
}

fn decide(before: Comparison, after: Comparison) -> List<Decision> {
  proved require identical(before.terms, after.terms)
  claim are_right(result, before, after)

  subjects(before).filter_map(subject => decision_on(subject, before, after))
}

// Gear that was already found missing is mentioned again if some turns up where it doesn't fit.
fn decision_on(subject: Subject, before: Comparison, after: Comparison) -> Decision? {
  claim if result is some(decision) {
    decision.finding.subject == subject and is_right(decision, after)
  }

  claim if identical(before.terms, after.terms)
      and is_undecided(before, subject)
      and not is_undecided(after, subject) {
    result is not none
  }

  (was, finding) = (try judge(before, subject), try judge(after, subject))
  has_turned_up = finding.cost < was.cost
  if finding.verdict == :not_examined or (was.verdict != :not_examined and not has_turned_up) {
    return none
  }

  seen = reasons.in_brief(after, subject)
  Decision {
    finding,
    title: reasons.title(after, subject),
    seen: if has_turned_up {
      "{seen}, which is more than when it was judged missing"
    } else {
      seen
    },
    reason: reasons.reason(after, finding, seen_at: "the later check"),
  }
}

// Ends the hold on each thing that's been decided, and claims its loss out of that hold.
fn Statement.apply_decisions(
  edit self,
  today: time.Date,
  checker: Str,
  examined: [Text],
  decisions: [Decision],
) {
  spec was = old self
  claim @keeps(was)
    and @lines.starts_with(was.lines)
    and @follow_ups.size == was.follow_ups.size + 1
  claim @has_applied(was, decisions, was.holds.size)

  outcomes = decisions.map(it => {
    hold = @holds.first_where(hold => hold.is_ended_by(it.finding.subject))?.amount else 0
    Outcome {
      subject: it.finding.subject,
      title: it.title,
      seen: it.seen,
      hold,
      claimed: min(hold, it.finding.amount()),
    }
  })

  refund = @settlement().refund
  for at in 0..@holds.size {
    invariant @keeps(was)
      and @lines.starts_with(was.lines)
      and identical(@follow_ups, was.follow_ups)
    invariant @has_applied(was, decisions, at)

    decision = decision_for(decisions, @holds[at]) else continue
    @holds[at].is_open = false
    if decision.finding.amount() > 0 { @lines.push(claim_for(decision, @holds[at].amount)) }
  }

  @note(today, :check(LaterCheckReport { checker, examined, outcomes }), refund)
}

// Of the first `count` holds, just those that were decided have ended. Each of those that found a
// loss has its claim, and there are no other claims.
spec fn Statement.has_applied(self, was: Statement, decisions: [Decision], count: Size) -> Bool {
  (every at, hold in was.holds {
    @holds[at].is_open
      == (hold.is_open and not (at < count and decision_for(decisions, hold) is not none))
  })
    and (every at, hold in was.holds {
      if at < count
          and decision_for(decisions, hold) is some(decision)
          and decision.finding.amount() > 0 {
        any it in was.lines.size..@lines.size {
          identical(@lines[it], claim_for(decision, hold.amount))
        }
      }
    })
    and every it in was.lines.size..@lines.size {
      any at in 0..count {
        decision_for(decisions, was.holds[at]) is some(decision)
          and decision.finding.amount() > 0
          and identical(@lines[it], claim_for(decision, was.holds[at].amount))
      }
    }
}

fn decision_for(decisions: [Decision], hold: Hold) -> Decision? {
  decisions.first_where(it => hold.is_ended_by(it.finding.subject))
}

// The skipper hasn't signed for a claim, so it starts as a dispute.
fn claim_for(decision: Decision, hold: Amount) -> Line {
  Decision { finding, title, reason, .. } = decision
  Line { finding, title, reason, objection: Objection { text: "" }, hold }
}
