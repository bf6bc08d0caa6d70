// What a later check decides, by judging the return again with what it found.
import ./assessment { judge, subjects }
import ./comparison { Comparison }
import ./finding { Subject }
import ./follow_ups { Decision }
import ./reasons
import ./survey { Survey }

pub fn decisions(before: Comparison, found: Survey) -> List<Decision> {
  after = before.with_later(found)
  subjects(before).filter_map(subject => decision_on(subject, before, after))
}

// Gear that was already found missing is mentioned again if some turns up where it doesn't fit.
fn decision_on(subject: Subject, before: Comparison, after: Comparison) -> Decision? {
  (was, finding) = (try judge(before, subject), try judge(after, subject))
  has_turned_up = finding.cost < was.cost
  if finding.verdict == :not_examined or (was.verdict != :not_examined and not has_turned_up) {
    return none
  }

  seen = reasons.in_brief(after, subject)
  Decision {
    finding,
    title: reasons.title(after, subject),
    seen: if has_turned_up {
      "{seen}, which is more than when it was judged missing"
    } else {
      seen
    },
    reason: reasons.reason(after, finding, seen_at: "the later check"),
  }
}
