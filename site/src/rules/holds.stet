// Money that's held against what the return couldn't examine.
import ./assessment { amount_due, is_undecided, judge, subjects }
import ./comparison { Comparison }
import ./damage { is_crews_damage }
import ./finding { Subject, highest_cost }
import ./gear { Locker }
import ./log { fewest_on_record, worst_on_record }
import ./losses { can_have_lost }
import ./money { Amount, share_left }
import ./reasons
import ./statement { Hold }
import ./survey { Contents, Survey }

// In cents: the step up to severe damage, every unseen piece, or all the fuel that she left with.
spec fn worst_due(comparison: Comparison, subject: Subject) -> Int {
  terms = comparison.terms
  match subject {
    :part(part) => if comparison.departure.grade(part) is none {
      0
    } else {
      step = 100 - comparison.grade_before(part).share
      terms.price_of(part).units * step / 100 * share_left(comparison.age_of_part(part), part.life)
        / 100
    }
    :gear(id) => {
      gear = terms.inventory.get(id) else return 0
      unseen = comparison.count_owed(id, gear) - comparison.back.count_aboard(id)
      gear.price.units * unseen * share_left(comparison.age_of_gear(gear), gear.life) / 100
    }
    :fuel => terms.fuel_price.units * (terms.tank * (comparison.departure.gauge() else 0) / 8)
  }
}

// The departure saw it, and the log doesn't already show the worst that could be found.
pub spec fn could_be_crews(comparison: Comparison, subject: Subject) -> Bool {
  (log, departure) = (comparison.log, comparison.departure)
  match subject {
    :part(part) => departure.grade(part) is some(then)
      and then != :severe
      and worst_on_record(log, part) != :severe
    :gear(id) => {
      found = comparison.back.count_aboard(id)
      found < departure.count_aboard(id) and found < (fewest_on_record(log, id) else found + 1)
    }
    :fuel => departure.gauge() is some(then) and then > 0
  }
}

// What the worst finding would cost this crew, if there's still one to be made.
pub fn hold_limit(comparison: Comparison, subject: Subject) -> Amount {
  claim result.units
    == if is_undecided(comparison, subject) { worst_due(comparison, subject) } else { 0 }
  claim result <= highest_cost

  // Nothing can be held for what wasn't checked at departure, or was already on record.
  claim result == 0 or could_be_crews(comparison, subject)

  if judge(comparison, subject)?.verdict != :not_examined { return 0 }
  worst = Comparison { ..comparison, back: at_worst(comparison.back, subject) }
  proof worst_is_due(comparison, worst, subject)
  judge(worst, subject)?.amount() else 0
}

proof fn worst_is_due(comparison: Comparison, worst: Comparison, subject: Subject) {
  require is_undecided(comparison, subject) and is_at_worst(worst.back, comparison.back, subject)
  require identical(worst, Comparison { ..comparison, back: worst.back })

  claim amount_due(worst, subject) == worst_due(comparison, subject)

  match subject {
    :part(part) => if comparison.departure.grade(part) is some(then) {
      prove max(then.share, worst_on_record(comparison.log, part).share)
        == comparison.grade_before(part).share
      prove is_crews_damage(worst, part) == (comparison.grade_before(part) != :severe)
    }
    :gear(id) => if comparison.terms.inventory.get(id) is some(gear) {
      prove worst.back.count_aboard(id) == comparison.back.count_aboard(id)
      prove worst.count_owed(id, gear) == comparison.count_owed(id, gear)
      prove can_have_lost(worst, id, gear, 1)
    }
    :fuel => {}
  }
}

// Severe damage, an empty tank, or nothing in any locker that's still shut.
spec fn is_at_worst(worst: Survey, back: Survey, subject: Subject) -> Bool {
  match subject {
    :part(part) => worst.grade(part) == :severe
    :fuel => worst.gauge() == 0
    :gear(id) => every locker: Locker {
      worst.has_opened(locker) and worst.count_in(locker, id) == back.count_in(locker, id)
    }
  }
}

fn at_worst(back: Survey, subject: Subject) -> Survey {
  claim is_at_worst(result, back, subject)

  var worst = back
  match subject {
    :part(part) => worst.parts[part] = :seen(:severe)
    :fuel => worst.fuel = :seen(0)
    :gear(id) => for at, locker in Locker.all {
      invariant every it: Locker {
        worst.has_opened(it) == (back.has_opened(it) or Int(it) < at)
          and worst.count_in(it, id) == back.count_in(it, id)
      }

      if not back.has_opened(locker) { worst.lockers[locker] = :seen(Contents()) }
    }
  }

  worst
}

// There's one open hold for each that was asked for, cut down to its limit, and there are no
// others.
pub spec fn are_as_asked(
  holds: [Hold],
  comparison: Comparison,
  asked: Map<Subject, Amount>,
) -> Bool {
  (every hold in holds {
    asked.get(hold.subject) is some(amount)
      and hold.amount == min(amount, hold_limit(comparison, hold.subject))
      and hold.amount > 0
      and hold.is_open
  })
    and (every subject, amount in asked {
      if amount > 0 and hold_limit(comparison, subject) > 0 {
        any hold in holds { hold.subject == subject }
      }
    })
    and every later in 0..holds.size {
      every earlier in 0..later { holds[earlier].subject != holds[later].subject }
    }
}

pub fn holds_for(comparison: Comparison, asked: Map<Subject, Amount>) -> List<Hold> {
  claim are_as_asked(result, comparison, asked)

  held = subjects(comparison).filter(subject => allowed(comparison, asked, subject) > 0)
  holds = held.map(subject => Hold {
    subject,
    title: reasons.title(comparison, subject),
    amount: allowed(comparison, asked, subject),
  })

  // Going by way of the subjects keeps this proof quick.
  prove every later in 0..held.size {
    every earlier in 0..later { held[earlier] != held[later] }
  }

  prove every at in 0..holds.size { holds[at].subject == held[at] }
  prove every subject, amount in asked {
    if amount > 0 and hold_limit(comparison, subject) > 0 { held.has(subject) }
  }

  holds
}

fn allowed(comparison: Comparison, asked: Map<Subject, Amount>, subject: Subject) -> Amount {
  amount = asked.get(subject) else return 0
  min(amount, hold_limit(comparison, subject))
}

// Each hold that could be asked for, at its limit. What the checker hasn't come to yet is left out.
pub fn offers(comparison: Comparison) -> List<Hold> {
  answered = subjects(comparison).filter(subject => match subject {
    :part(part) => comparison.back.parts.has(part)
    :gear(_) => comparison.back.lockers.size == Locker.all.size
    :fuel => comparison.back.fuel is not none
  })

  holds_for(comparison, Map.of(answered, subject => (subject, hold_limit(comparison, subject))))
}
