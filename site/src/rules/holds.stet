// Money that's held against what the return couldn't examine.
import ./assessment { judge, subjects }
import ./comparison { Comparison }
import ./finding { Subject }
import ./gear { Locker }
import ./money { Amount }
import ./reasons
import ./statement { Hold }
import ./survey { Contents, Survey }

// What the worst finding would cost this crew, if there's still one to be made.
pub fn hold_limit(comparison: Comparison, subject: Subject) -> Amount {
  if judge(comparison, subject)?.verdict != :not_examined { return 0 }
  worst = Comparison { ..comparison, back: at_worst(comparison.back, subject) }
  judge(worst, subject)?.amount() else 0
}

// Severe damage, an empty tank, or nothing in any locker that's still shut.
fn at_worst(back: Survey, subject: Subject) -> Survey {
  var worst = back
  match subject {
    :part(part) => worst.parts[part] = :seen(:severe)
    :fuel => worst.fuel = :seen(0)
    :gear(_) => for locker in Locker.all {
      if not back.has_opened(locker) { worst.lockers[locker] = :seen(Contents()) }
    }
  }

  worst
}

// The holds that were asked for, each cut down to its limit.
pub fn holds_for(comparison: Comparison, asked: Map<Subject, Amount>) -> List<Hold> {
  subjects(comparison).filter_map(subject => {
    amount = min(try asked.get(subject), hold_limit(comparison, subject))
    if amount == 0 { return none }
    Hold { subject, title: reasons.title(comparison, subject), amount }
  })
}

// Each hold that could be asked for, at its limit. What the checker hasn't come to yet is left out.
pub fn offers(comparison: Comparison) -> List<Hold> {
  answered = subjects(comparison).filter(subject => match subject {
    :part(part) => comparison.back.parts.has(part)
    :gear(_) => comparison.back.lockers.size == Locker.all.size
    :fuel => comparison.back.fuel is not none
  })

  holds_for(comparison, Map.of(answered, subject => (subject, hold_limit(comparison, subject))))
}
