// A return, set beside the departure and the log.
import time
import ./gear { Gear, GearId, Locker }
import ./log { Entry, fewest_on_record, fitted_on, worst_on_record }
import ./money { age_in_months }
import ./parts { Grade, Part, worse_of }
import ./survey { Eighths, Survey }
import ./terms { Terms }

// All that a return is judged by. Ages are taken on `left_on`, so that no price moves while she's
// away.
pub data Comparison {
  terms: Terms,
  log: List<Entry>,
  left_on: time.Date,
  departure: Survey,
  back: Survey,
}

// As if the return had seen what a later check found.
pub fn Comparison.with_later(self, found: Survey) -> Comparison {
  Comparison { ..self, back: @back.with_later(found) }
}

// The condition that the crew took the part in, as far as anyone has signed for it.
pub fn Comparison.grade_before(self, part: Part) -> Grade {
  worse_of(worst_on_record(@log, part), @departure.grade(part) else :sound)
}

pub fn Comparison.age_of_part(self, part: Part) -> Size {
  age_in_months(fitted_on(@log, part, @terms.launched), @left_on)
}

// How many the crew has to bring back. The skipper signed for her inventory less what was short, so
// a higher count at departure adds nothing.
pub fn Comparison.count_owed(self, id: GearId, gear: Gear) -> Int {
  taken = min(@departure.count_aboard(id), gear.quantity)
  min(taken, fewest_on_record(@log, id) else taken)
}

// Whether a locker is still shut, and could have this gear in it.
pub fn Comparison.could_hide(self, locker: Locker, id: GearId, gear: Gear) -> Bool {
  not @back.has_opened(locker) and (gear.fits_in(locker) or @departure.count_in(locker, id) > 0)
}

pub fn Comparison.age_of_gear(self, gear: Gear) -> Size { age_in_months(gear.bought, @left_on) }

// Whole litres, rounded down, since a gauge is no more exact than that.
pub fn Comparison.litres_in(self, eighths: Eighths) -> Int { @terms.tank * eighths / 8 }
