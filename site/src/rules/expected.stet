// What a checker should expect to find, so that "as before" takes one press. One press also puts it
// on the sheet, and at a departure that's what the crew is judged by.
import ./comparison { Comparison }
import ./gear { Count, GearId, Locker }
import ./log { worst_on_record }
import ./parts { Grade, Part }
import ./stock { count_to_list }
import ./survey { Contents, Field, Obstacle }
import ./yacht { Yacht }

pub fn expected_grade(yacht: Yacht, part: Part) -> Grade { worst_on_record(yacht.log, part) }

// At a return, that's what the locker held at departure. If it wasn't opened then, or she hasn't
// left yet, it's whatever belongs there, and is neither unfound nor seen elsewhere.
pub fn expected_contents(yacht: Yacht, locker: Locker) -> Contents {
  if yacht.charter is some(charter) and charter.departure.lockers.get(locker) is some(:seen(held)) {
    return held
  }

  var contents = Contents()
  for id, gear in yacht.terms.inventory {
    if gear.home != locker { continue }
    contents[id] = max(0, count_to_list(yacht.log, id, gear) - seen_elsewhere(yacht, locker, id))
  }

  contents
}

// How many the departure saw in the other lockers, or has seen so far.
fn seen_elsewhere(yacht: Yacht, locker: Locker, id: GearId) -> Int {
  others = Locker.all.filter(other => other != locker)
  if yacht.charter is some(charter) {
    others.sum(other => charter.departure.count_in(other, id))
  } else {
    others.sum(other => yacht.sheet.entered_in(other).get(id) else 0)
  }
}

pub fn parts_as_expected(edit yacht: Yacht) {
  for part in Part.all {
    if not yacht.sheet.parts.has(part) {
      yacht.sheet.parts[part] = :seen(expected_grade(yacht, part))
    }
  }
}

pub fn lockers_as_expected(edit yacht: Yacht) {
  for locker in Locker.all {
    if not yacht.sheet.lockers.has(locker) { confirm_locker(edit yacht, locker) }
  }
}

fn shown_contents(yacht: Yacht, locker: Locker) -> Contents {
  yacht.sheet.shown_in(locker, expected_contents(yacht, locker))
}

pub fn confirm_locker(edit yacht: Yacht, locker: Locker) {
  yacht.sheet.answer_locker(locker, :seen(shown_contents(yacht, locker)))
}

pub fn type_count(edit yacht: Yacht, locker: Locker, id: GearId, text: Str) {
  yacht.sheet.type_count(Field { locker, id }, text, shown_contents(yacht, locker))
}

pub fn set_count(edit yacht: Yacht, locker: Locker, id: GearId, count: Count) {
  type_count(edit yacht, locker, id, "{count}")
}

// With no reason, this takes back the locker's answer.
pub fn skip_locker(edit yacht: Yacht, locker: Locker, reason: Obstacle?) {
  yacht.sheet.answer_locker(locker, reason.map(why => :skipped(why)))
}

// What a later check expects in a locker is what the return would have. Gear that has gone from
// somewhere else is listed too, at none, since that's what the checker is looking for.
pub fn expected_later(judged: Comparison, locker: Locker) -> Contents {
  (departure, back) = (judged.departure, judged.back)
  var contents = if departure.has_opened(locker) {
    departure.entered_in(locker)
  } else {
    Contents()
  }

  for id, gear in judged.terms.inventory {
    if gear.home == locker and not departure.has_opened(locker) {
      contents[id] = max(0, count_to_list(judged.log, id, gear) - departure.count_aboard(id))
    }

    shut_in = Locker.all.filter(it => not back.has_opened(it)).sum(it => departure.count_in(it, id))
    has_gone = back.count_aboard(id) + shut_in < judged.count_owed(id, gear)
    if has_gone and gear.fits_in(locker) and not contents.has(id) { contents[id] = 0 }
  }

  contents
}
