// Says in plain words why each finding is what it is, and how its price was worked out.
import ./comparison { Comparison }
import ./finding { Finding, Subject }
import ./gear { Gear, GearId, Locker }
import ./parts { Part }
import ./survey { Answer }
import ./wording { age, euros, full_date, level }

pub fn title(comparison: Comparison, subject: Subject) -> Text {
  match subject {
    :part(part) => part.label
    :gear(id) => gear_with(comparison, id).name
    :fuel => "Fuel"
  }
}

// What was seen, in a few words.
pub fn in_brief(comparison: Comparison, subject: Subject) -> Text {
  back = comparison.back
  match subject {
    :part(part) => (back.grade(part)?.label else "Not examined").lower_ascii()
    :gear(id) => "{back.count_aboard(id)} of {gear_with(comparison, id).quantity} found"
    :fuel => (back.gauge().map(eighths => level(eighths)) else "Not read").lower_ascii()
  }
}

pub fn reason(comparison: Comparison, finding: Finding, seen_at: Str = "return") -> Text {
  sentences = match finding.subject {
    :part(part) => about_part(comparison, part, finding, seen_at)
    :gear(id) => about_gear(comparison, id, finding)
    :fuel => [about_fuel(comparison, finding)]
  }

  sentences.filter(sentence => not sentence.is_empty()).join(" ")
}

fn gear_with(comparison: Comparison, id: GearId) -> Gear {
  comparison.terms.inventory.get(id) else panic("findings are only made for the inventory")
}

fn about_part(comparison: Comparison, part: Part, finding: Finding, seen_at: Str) -> List<Text> {
  notes = notes_on(comparison, part, finding, seen_at)
  now = comparison.back.grade(part) else return [obstacle(comparison.back.parts.get(part))] + notes
  before = comparison.grade_before(part)
  grade = now.label.lower_ascii()
  change = match finding.verdict {
    :new_damage => "{before.label} at departure, now {grade} damage."
    :worsened => "{first_record(comparison, part)}, now {grade}. Only the difference is charged."
    :already_recorded => "{first_record(comparison, part)}, and no worse now."
    :unchecked_at_departure => "Now {grade} damage, but nobody examined it before she left."
    :wear => "Wear from ordinary use is never charged."
    else => "No new damage."
  }

  [change] + notes + [aging(finding, euros(finding.cost), comparison.age_of_part(part))]
}

// The grade decides a charge, but what the departure wrote may give the skipper cause to object.
fn notes_on(comparison: Comparison, part: Part, finding: Finding, seen_at: Str) -> List<Text> {
  then = comparison.departure.notes.get(part) else ""
  now = comparison.back.notes.get(part) else ""
  if then.is_blank() or not finding.verdict.is_chargeable { return [quoted("Noted", now)] }
  [quoted("Noted at departure", then), quoted("Noted at {seen_at}", now)]
}

// Names the inspection that first showed the part as it stood at departure.
fn first_record(comparison: Comparison, part: Part) -> Text {
  before = comparison.grade_before(part)
  repaired_at = comparison.log.find_last_where(entry => entry.repairs(part)) else 0
  since = comparison.log[repaired_at..]
  first = since.find_where(entry => entry.grade(part) == before)
  day = if first is some(at) { since[at].day } else { comparison.left_on }
  "{before.label} damage was signed for on {full_date(day)}"
}

fn about_gear(comparison: Comparison, id: GearId, finding: Finding) -> List<Text> {
  gear = gear_with(comparison, id)
  (taken, found) = (comparison.departure.count_aboard(id), comparison.back.count_aboard(id))
  owed = comparison.count_owed(id, gear)
  counts = "{taken} at departure, {found} found now."
  strays = strayed(comparison, id)
  allowance = if owed < min(taken, gear.quantity) {
    "The log already showed only {owed} aboard, with no restock since."
  } else if owed < taken {
    "Her inventory lists only {owed}."
  } else {
    ""
  }

  match finding.verdict {
    :missing => {
      price = "{owed - found} × {euros(gear.price)}"
      [counts, strays, allowance, aging(finding, price, comparison.age_of_gear(gear))]
    }
    :not_examined => [counts, "Not opened: {labels(it => comparison.could_hide(it, id, gear))}."]
    :already_recorded if found < taken => [counts, allowance]
    :already_recorded => [counts, "She left short of her usual {gear.quantity}."]
    :unchecked_at_departure => {
      shut = labels(it => gear.fits_in(it) and not comparison.departure.has_opened(it))
      ["{found} of {gear.quantity} found. Not opened at departure: {shut}."]
    }
    else => [counts, strays]
  }
}

// Names the lockers that have more of this gear than they had at departure.
fn strayed(comparison: Comparison, id: GearId) -> Text {
  var places = List<Text>()
  for locker in Locker.all {
    extra = comparison.back.count_in(locker, id) - comparison.departure.count_in(locker, id)
    if extra > 0 { places.push("{locker.label.lower_ascii()} ({extra})") }
  }

  if places.is_empty() { "" } else { "Turned up: {places.join(", ")}." }
}

fn labels(is_wanted: fn(Locker) -> Bool) -> Text {
  Locker.all.filter(is_wanted).map(locker => locker.label.lower_ascii()).join(", ")
}

fn about_fuel(comparison: Comparison, finding: Finding) -> Text {
  now = comparison.back.gauge() else return obstacle(comparison.back.fuel)
  then =
    comparison.departure.gauge() else return "{level(now)} now. The gauge wasn't read at departure."
  levels = "{level(then)} at departure, {level(now).lower_ascii()} now."
  if finding.verdict != :fuel_short { return levels }
  "{levels} {comparison.litres_in(then - now)} litres × {euros(comparison.terms.fuel_price)}."
}

fn aging(finding: Finding, price: Str, months: Size) -> Text {
  if not finding.verdict.is_chargeable { return "" }
  if months == 0 { "{price}, as new." } else { "{price} × {finding.share}% at {age(months)} old." }
}

fn obstacle<T>(answer: Answer<T>?) -> Text {
  if answer is some(:skipped(why)) { "{why.label}." } else { "Not checked yet." }
}

fn quoted(label: Str, note: Str) -> Text {
  if note.is_blank() { "" } else { "{label}: “{note.trim()}”." }
}
