// The harm that the log is there to prevent: two crews paying for one loss.
//
// `first` and `second` are any two returns of one yacht, with any number of weeks between them. The
// second's departure may overlook anything, and her inventory and prices may have been changed.
import ./comparison { Comparison }
import ./damage { judge_part }
import ./gear { Gear, GearId, Locker }
import ./log { later_checks, restocked_after, still_stands }
import ./losses { judge_gear }
import ./parts { Part }

// Whether the first return is in the second's log at `at`, as Yacht.sign_back puts it there.
spec fn is_logged(first: Comparison, second: Comparison, at: Size) -> Bool {
  at < second.log.size
    and second.log[at].event is :inspection(signed)
    and identical(signed.survey, first.back)
    and identical(signed.inventory, first.terms.inventory)
}

// Until the part is repaired, the second crew pays at most for the step beyond what the first left.
pub proof fn damage_is_paid_once(first: Comparison, second: Comparison, at: Size, part: Part) {
  require is_logged(first, second, at) and still_stands(second.log, at, part)

  claim if first.back.grade(part) is some(left) and second.back.grade(part) is some(now) {
    judge_part(second, part).cost.units
      <= second.terms.price_of(part).units * max(0, now.share - left.share) / 100
  }
}

// Nor does any later crew pay for damage that a later check found, whether or not it was claimed.
pub proof fn later_damage_is_not_passed_on(second: Comparison, at: Size, part: Part) {
  require at < second.log.size and still_stands(second.log, at, part)

  claim if second.log[at].event is :later_check(check)
      and check.found.grade(part) is some(left)
      and second.back.grade(part) is some(now) {
    judge_part(second, part).cost.units
      <= second.terms.price_of(part).units * max(0, now.share - left.share) / 100
  }
}

// Once a crew has been charged for gear, no later one answers for more than that crew brought back
// and the base has restocked since. What they brought back includes what a later check found.
pub proof fn gear_is_paid_once(
  first: Comparison,
  second: Comparison,
  at: Size,
  id: GearId,
  gear_now: Gear,
) {
  require is_logged(first, second, at)

  claim if first.terms.inventory.get(id) is some(gear)
      and judge_gear(first, id, gear).verdict.is_chargeable {
    pays_only_for_own_loss(second, at, id, gear_now)
  }

  if first.terms.inventory.get(id) is some(gear)
      and judge_gear(first, id, gear).verdict.is_chargeable {
    // A crew is only charged after a full count, and so that count is on record.
    prove every locker: Locker {
      if gear.fits_in(locker) { first.back.has_seen(:locker(locker)) }
    }

    counted_gear_is_not_passed_on(second, at, id, gear_now)
  }
}

// The same goes once a return and its later checks have opened every locker that could hold the
// gear, whether or not anything was claimed.
pub proof fn counted_gear_is_not_passed_on(
  second: Comparison,
  at: Size,
  id: GearId,
  gear_now: Gear,
) {
  require at < second.log.size
  require second.log[at].event is :inspection(signed)
    and signed.inventory.get(id) is some(gear)
    and every locker: Locker {
      if gear.fits_in(locker) {
        signed.witness(:locker(locker), later_checks(second.log)).has_opened(locker)
      }
    }

  claim pays_only_for_own_loss(second, at, id, gear_now)

  if second.log[at].event is :inspection(signed) {
    checks = later_checks(second.log)
    prove second.log[at].full_count(id, checks) == signed.count_aboard(id, checks)
  }
}

spec fn pays_only_for_own_loss(second: Comparison, at: Size, id: GearId, gear_now: Gear) -> Bool {
  :inspection(signed) = second.log[at].event else return false
  handed_on =
    signed.count_aboard(id, later_checks(second.log)) + restocked_after(second.log, at, id)
  judge_gear(second, id, gear_now).cost.units
    <= gear_now.price.units * max(0, handed_on - second.back.count_aboard(id))
}
