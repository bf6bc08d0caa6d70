// Decides whether the damage to a part is the crew's.
import ./comparison { Comparison }
import ./finding { Finding, Verdict }
import ./log { fitted_on, still_stands, worst_on_record }
import ./money { age_in_months, share_left, share_of }
import ./parts { Grade, Part }

// The rule, in the brief's terms. The part was checked at departure, and is now damaged, and worse
// than it was then and than anything else that has been signed for since its last repair.
pub spec fn is_crews_damage(comparison: Comparison, part: Part) -> Bool {
  log = comparison.log
  comparison.departure.grade(part) is some(then)
    and comparison.back.grade(part) is some(now)
    and now is :light | :moderate | :severe
    and Int(now) > Int(then)
    and every at in 0..log.size {
      if log[at].grade(part) is some(earlier) and still_stands(log, at, part) {
        Int(now) > Int(earlier)
      }
    }
}

// What that comes to in cents: the step from the worst that was signed for, less the part's age on
// the day that she left.
pub spec fn damage_due(comparison: Comparison, part: Part) -> Int {
  Comparison { terms, log, left_on, departure, back } = comparison
  (some(then), some(now)) = (departure.grade(part), back.grade(part)) else return 0
  if not is_crews_damage(comparison, part) { return 0 }
  step = now.share - max(then.share, worst_on_record(log, part).share)
  months = age_in_months(fitted_on(log, part, terms.launched), left_on)
  terms.price_of(part).units * step / 100 * share_left(months, part.life) / 100
}

pub fn judge_part(comparison: Comparison, part: Part) -> Finding {
  claim result.subject == :part(part)
  claim result.verdict.is_chargeable == is_crews_damage(comparison, part)
  claim result.amount().units == damage_due(comparison, part)

  // The crew pays for just the step that they added, and never more than the part's whole price.
  claim if result.verdict.is_chargeable and comparison.back.grade(part) is some(now) {
    step = now.share - comparison.grade_before(part).share
    result.cost.units == comparison.terms.price_of(part).units * step / 100
      and result.share == share_left(comparison.age_of_part(part), part.life)
  }

  claim result.amount() <= comparison.terms.price_of(part)

  now = comparison.back.grade(part) else return Finding.free(:part(part), :not_examined)
  before = comparison.grade_before(part)
  was_checked = comparison.departure.grade(part) is not none
  verdict = classify(now, now.is_worse_than(before), was_checked, before.is_damage())
  if not verdict.is_chargeable { return Finding.free(:part(part), verdict) }

  cost = share_of(comparison.terms.price_of(part), now.share - before.share)
  Finding.priced(:part(part), verdict, cost, share_left(comparison.age_of_part(part), part.life))
}

table classify(now: Grade, is_worse: Bool, was_checked: Bool, was_damaged: Bool) -> Verdict {
  :sound | _     | _     | _     => :unchanged
  :wear  | false | _     | _     => :unchanged
  :wear  | true  | _     | _     => :wear
  _      | false | _     | _     => :already_recorded
  _      | true  | false | _     => :unchecked_at_departure
  _      | true  | true  | true  => :worsened
  _      | true  | true  | false => :new_damage
}
