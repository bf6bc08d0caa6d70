// Decides whether gear is missing, and whether fuel is owed.
import ./comparison { Comparison }
import ./finding { Finding, Verdict }
import ./gear { Gear, GearId, Locker }
import ./log { fewest_on_record, later_checks, restocked_after }
import ./money { age_in_months, share_left }
import ./survey { Eighths }

// The rule, in the brief's terms. The crew can answer for `lost` pieces if she carries that many
// more than are found now, and they were seen aboard at departure, and at every other full count
// too, allowing for restocks. And no locker that could be hiding them has stayed shut.
pub spec fn can_have_lost(comparison: Comparison, id: GearId, gear: Gear, lost: Int) -> Bool {
  (log, departure, back) = (comparison.log, comparison.departure, comparison.back)
  found = Locker.all.sum(locker => back.count_in(locker, id))
  found + lost <= gear.quantity
    and found + lost <= Locker.all.sum(locker => departure.count_in(locker, id))
    and (every at in 0..log.size {
      if log[at].full_count(id, later_checks(log)) is some(count) {
        found + lost <= count + restocked_after(log, at, id)
      }
    })
    and every locker: Locker {
      if gear.fits_in(locker) or departure.count_in(locker, id) > 0 { back.has_opened(locker) }
    }
}

// What that comes to in cents: each piece that's gone, less its age on the day that she left.
pub spec fn gear_due(comparison: Comparison, id: GearId, gear: Gear) -> Int {
  if not can_have_lost(comparison, id, gear, 1) { return 0 }
  taken = min(comparison.departure.count_aboard(id), gear.quantity)
  lost =
    min(taken, fewest_on_record(comparison.log, id) else taken) - comparison.back.count_aboard(id)
  months = age_in_months(gear.bought, comparison.left_on)
  gear.price.units * lost * share_left(months, gear.life) / 100
}

pub fn judge_gear(comparison: Comparison, id: GearId, gear: Gear) -> Finding {
  claim result.subject == :gear(id)
  claim result.verdict.is_chargeable == can_have_lost(comparison, id, gear, 1)
  claim result.amount().units == gear_due(comparison, id, gear)

  // However the departure was counted, they pay at most to bring her back up to her inventory.
  claim result.cost.units
    <= gear.price.units * max(0, gear.quantity - comparison.back.count_aboard(id))

  // They pay for as many as they can have lost, and for no more.
  spec lost = comparison.count_owed(id, gear) - comparison.back.count_aboard(id)
  claim if result.verdict.is_chargeable {
    can_have_lost(comparison, id, gear, lost)
      and not can_have_lost(comparison, id, gear, lost + 1)
      and result.cost.units == gear.price.units * lost
      and result.share == share_left(comparison.age_of_gear(gear), gear.life)
  }

  found = comparison.back.count_aboard(id)
  owed = comparison.count_owed(id, gear)
  is_search_over = not Locker.all.any(locker => comparison.could_hide(locker, id, gear))
  if found < owed and is_search_over {
    share = share_left(comparison.age_of_gear(gear), gear.life)
    return Finding.priced(:gear(id), :missing, gear.price * (owed - found), share)
  }

  Finding.free(:gear(id), excuse(comparison, id, gear))
}

// Why there's nothing to pay for gear that isn't missing.
fn excuse(comparison: Comparison, id: GearId, gear: Gear) -> Verdict {
  (departure, back) = (comparison.departure, comparison.back)
  found = back.count_aboard(id)
  if found < comparison.count_owed(id, gear) { return :not_examined }
  if found < departure.count_aboard(id) {
    return if found < gear.quantity { :already_recorded } else { :unchanged }
  }

  if Locker.all.any(it => back.count_in(it, id) < departure.count_in(it, id)) { return :moved }
  if found >= gear.quantity { return :unchanged }
  if departure.has_searched_for(gear) { :already_recorded } else { :unchecked_at_departure }
}

pub spec fn is_fuel_owed(comparison: Comparison) -> Bool {
  comparison.departure.gauge() is some(then) and comparison.back.gauge() is some(now) and now < then
}

// What that comes to in cents: the drop, in whole litres.
pub spec fn fuel_due(comparison: Comparison) -> Int {
  (some(then), some(now)) = (comparison.departure.gauge(), comparison.back.gauge()) else return 0
  litres = comparison.terms.tank * max(0, then - now) / 8
  comparison.terms.fuel_price.units * litres
}

pub fn judge_fuel(comparison: Comparison) -> Finding {
  claim result.subject == :fuel
  claim result.verdict.is_chargeable == is_fuel_owed(comparison)
  claim result.amount().units == fuel_due(comparison)

  now = comparison.back.gauge() else return Finding.free(:fuel, :not_examined)
  then = comparison.departure.gauge()
    else return Finding.free(:fuel, if now == 8 { :unchanged } else { :unchecked_at_departure })

  if now >= then { return Finding.free(:fuel, :unchanged) }
  cost = comparison.terms.fuel_price * comparison.litres_in(then - now)
  Finding.priced(:fuel, :fuel_short, cost, 100)
}
