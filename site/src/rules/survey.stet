// What a checker has written down on one walk round a yacht.
import ./gear { Count, Gear, GearId, Locker, read_count }
import ./parts { Grade, Part }

pub table Obstacle | label: Str {
  no_access        | "Couldn't get at it"
  jammed           | "Locked or jammed"
  no_diver         | "No diver"
  wind             | "Too much wind"
  faulty_gauge     | "Gauge not working"
  no_time          | "Ran out of time"
}

pub type Answer<T> = seen(T) | skipped(Obstacle)

pub type Eighths = Int where 0 <= it <= 8
pub type Contents = Map<GearId, Count>

// Where one count is typed.
pub data Field { locker: Locker, id: GearId }

// Whatever has no answer yet is treated just as if it couldn't be examined. `set_aside` has the
// counts of lockers whose answer was taken back, which count for nothing until they're confirmed.
// `typed` has the text of each field that doesn't show just its count, as when it's been emptied.
pub data Survey {
  parts: Map<Part, Answer<Grade>> = Map(),
  notes: Map<Part, Text> = Map(),
  lockers: Map<Locker, Answer<Contents>> = Map(),
  fuel: Answer<Eighths>? = none,
  set_aside: Map<Locker, Contents> = Map(),
  typed: Map<Field, Text> = Map(),
}

pub fn Survey.grade(self, part: Part) -> Grade? {
  claim every grade: Grade { (result == grade) == (@parts.get(part) == :seen(grade)) }

  if @parts.get(part) is some(:seen(grade)) { grade } else { none }
}

pub fn Survey.gauge(self) -> Eighths? {
  claim every eighths: Eighths { (result == eighths) == (@fuel == :seen(eighths)) }

  if @fuel is some(:seen(eighths)) { eighths } else { none }
}

pub fn Survey.has_opened(self, locker: Locker) -> Bool {
  claim result == (@lockers.has(locker) and @lockers[locker] is not :skipped(_))

  @lockers.get(locker) is some(:seen(_))
}

pub fn Survey.count_in(self, locker: Locker, id: GearId) -> Count {
  claim match @lockers.get(locker) {
    some(:seen(contents)) if contents.has(id) => result == contents[id]
    else => result == 0
  }

  if @lockers.get(locker) is some(:seen(contents)) { contents.get(id) else 0 } else { 0 }
}

// How many were seen in all the lockers together.
pub fn Survey.count_aboard(self, id: GearId) -> Int {
  claim result == Locker.all.map(locker => @count_in(locker, id)).sum()

  Locker.all.sum(locker => @count_in(locker, id))
}

// Whether every locker that could hold this gear was opened.
pub fn Survey.has_searched_for(self, gear: Gear) -> Bool {
  claim result == every locker: Locker {
    if gear.fits_in(locker) { @has_opened(locker) }
  }

  Locker.all.all(locker => @has_opened(locker) or not gear.fits_in(locker))
}

// The rooms that nobody could get into, though the gear in "Cabins and saloon" is given as counted.
pub fn Survey.counted_but_shut(self) -> List<Part> {
  claim every part: Part {
    result.has(part)
      == (@has_opened(:cabins)
        and part is :fore_cabin | :saloon | :aft_cabins
        and @parts.get(part) is some(:skipped(:jammed | :no_access)))
  }

  if not @has_opened(:cabins) { return [] }
  [Part.fore_cabin, :saloon, :aft_cabins].filter(part => {
    @parts.get(part) is some(:skipped(:jammed | :no_access))
  })
}

// One thing to examine.
pub type Spot = part(Part) | locker(Locker) | gauge

pub fn all_spots() -> List<Spot> {
  claim every spot: Spot { result.has(spot) }

  Part.all.map(part => Spot.part(part))
    + Locker.all.map(locker => Spot.locker(locker))
    + [Spot.gauge]
}

pub fn Spot.label(self) -> Str {
  match self {
    :part(part) => part.label
    :locker(locker) => locker.label
    :gauge => "Fuel gauge"
  }
}

pub fn Survey.has_seen(self, spot: Spot) -> Bool {
  match spot {
    :part(part) => @grade(part) is not none
    :locker(locker) => @has_opened(locker)
    :gauge => @gauge() is not none
  }
}

pub fn Survey.has_seen_anything(self) -> Bool {
  claim result == any spot: Spot { @has_seen(spot) }

  all_spots().any(spot => @has_seen(spot))
}

// Whether both have the same answer for this spot.
pub spec fn Survey.agrees_with(self, other: Survey, spot: Spot) -> Bool {
  match spot {
    :part(part) => identical(@parts.get(part), other.parts.get(part))
    :locker(locker) => identical(@lockers.get(locker), other.lockers.get(locker))
    :gauge => identical(@fuel, other.fuel)
  }
}

// And the same note, if it's a part.
pub spec fn Survey.is_same_at(self, other: Survey, spot: Spot) -> Bool {
  @agrees_with(other, spot) and if spot is :part(part) { @notes.get(part) == other.notes.get(part) }
}

// Takes what `other` saw at one spot, if this survey hasn't seen it.
pub fn Survey.fill_in_from(edit self, other: Survey, spot: Spot) {
  claim if (old self).has_seen(spot) or not other.has_seen(spot) { identical(self, old self) }
  claim every it: Spot {
    if it == spot and other.has_seen(spot) and not (old self).has_seen(spot) {
      @agrees_with(other, it)
    } else {
      @agrees_with(old self, it)
    }
  }

  if @has_seen(spot) or not other.has_seen(spot) { return }
  match spot {
    :part(part) => {
      @parts[part] = other.parts[part]
      @notes[part] = other.notes.get(part) else ""
    }
    :locker(locker) => @lockers[locker] = other.lockers[locker]
    :gauge => @fuel = other.fuel
  }
}

// As if this survey had seen what a later one did. What it saw for itself stands.
pub fn Survey.with_later(self, later: Survey) -> Survey {
  claim every spot: Spot {
    if later.has_seen(spot) and not @has_seen(spot) {
      result.agrees_with(later, spot)
    } else {
      result.agrees_with(self, spot)
    }
  }

  var both = copy self
  spots = all_spots()
  for at, spot in spots {
    invariant every it: Spot {
      if spots[..at].has(it) and later.has_seen(it) and not @has_seen(it) {
        both.agrees_with(later, it)
      } else {
        both.agrees_with(self, it)
      }
    }

    both.fill_in_from(later, spot)
  }

  both
}

// The counts that have been entered for a locker, whether or not they're still its answer.
pub fn Survey.entered_in(self, locker: Locker) -> Contents {
  if @lockers.get(locker) is some(:seen(held)) { return held }
  @set_aside.get(locker) else Contents()
}

// The counts that a locker shows: those that were entered, or else those that are `expected`.
pub fn Survey.shown_in(self, locker: Locker, expected: Contents) -> Contents {
  entered = @entered_in(locker)
  if @has_opened(locker) { return entered }
  var contents = copy expected
  for id, count in entered { contents[id] = count }
  contents
}

// With no answer, this takes the locker's back.
pub fn Survey.answer_locker(edit self, locker: Locker, answer: Answer<Contents>?) {
  if answer is some(:seen(_)) {
    _ = @set_aside.swap_remove(locker)
  } else if @has_opened(locker) {
    @set_aside[locker] = @entered_in(locker)
  }

  if answer is some(given) { @lockers[locker] = given } else { _ = @lockers.swap_remove(locker) }
}

// Typing one count marks the locker as opened, with the other counts as they were `shown`.
pub fn Survey.type_count(edit self, field: Field, text: Str, shown: Contents) {
  claim @has_opened(field.locker)
  claim match read_count(text) {
    some(count) => @count_in(field.locker, field.id) == count and not @is_miscounted(field)
    none => @typed.get(field) == text and @is_miscounted(field)
  }

  var contents = copy shown
  contents[field.id] = read_count(text) else shown.get(field.id) else 0
  @answer_locker(field.locker, :seen(contents))
  if read_count(text) is some(count) and text == "{count}" {
    _ = @typed.swap_remove(field)
  } else {
    @typed[field] = text
  }
}

// Whether a locker's answer has a count that isn't what its field shows.
pub fn Survey.is_miscounted(self, field: Field) -> Bool {
  @has_opened(field.locker)
    and @typed.get(field) is some(text)
    and read_count(text) != @count_in(field.locker, field.id)
}

// The counts that have been rubbed out or mistyped.
pub fn Survey.miscounts(self) -> List<Field> {
  claim every field: Field { result.has(field) == @is_miscounted(field) }

  @typed.keys().filter(field => @is_miscounted(field))
}

// Whether this is `was` with no answer or note for one part, and all else the same.
pub spec fn Survey.is_without(self, was: Survey, part: Part) -> Bool {
  identical(self, Survey { ..was, parts: @parts, notes: @notes }) and every it: Part {
    if it == part {
      not @parts.has(it) and not @notes.has(it)
    } else {
      @parts.get(it) == was.parts.get(it) and @notes.get(it) == was.notes.get(it)
    }
  }
}

pub fn Survey.ask_for_regrade(edit self, part: Part) {
  claim @is_without(old self, part)

  _ = @parts.swap_remove(part)
  _ = @notes.swap_remove(part)
}

// Leaves nothing of the answer for one spot.
pub fn Survey.forget(edit self, spot: Spot) {
  claim not @has_seen(spot) and every it: Spot { it == spot or @is_same_at(old self, it) }

  match spot {
    :part(part) => @ask_for_regrade(part)
    :locker(locker) => {
      _ = @lockers.swap_remove(locker)
      @typed.retain((field, _) => field.locker != locker)
    }
    :gauge => @fuel = none
  }
}

pub fn Survey.forget_what_was_seen(edit self, other: Survey) {
  claim every spot: Spot {
    if other.has_seen(spot) { not @has_seen(spot) } else { @is_same_at(old self, spot) }
  }

  spots = all_spots()
  for at, spot in spots {
    invariant every it: Spot {
      if spots[..at].has(it) and other.has_seen(it) {
        not @has_seen(it)
      } else {
        @is_same_at(old self, it)
      }
    }

    if other.has_seen(spot) { @forget(spot) }
  }
}

// The locker has to be answered again, and only this gear's count in it is forgotten.
pub fn Survey.ask_for_recount(edit self, locker: Locker, id: GearId) {
  @answer_locker(locker, none)
  _ = @typed.swap_remove(Field { locker, id })
  if edit @set_aside.get(locker) is some(counts) { counts.retain((other, _) => other != id) }
}

// There's a check for each part and each locker, and one for the fuel.
pub const check_count = Part.all.size + Locker.all.size + 1

pub fn Survey.checks_done(self) -> Int {
  @parts.size + @lockers.size + (if @fuel is none { 0 } else { 1 })
}

pub fn Survey.is_complete(self) -> Bool {
  claim result
    != (@fuel is none
      or (any part: Part { @parts.get(part) is none })
      or (any locker: Locker { @lockers.get(locker) is none }))

  Part.all.all(part => @parts.has(part))
    and Locker.all.all(locker => @lockers.has(locker))
    and @fuel is not none
}

// For when the hour is up. Answers that have been given stay as they are.
pub fn Survey.skip_the_rest(edit self) {
  for part in Part.all {
    if not @parts.has(part) { @parts[part] = :skipped(:no_time) }
  }

  for locker in Locker.all {
    if not @lockers.has(locker) { @lockers[locker] = :skipped(:no_time) }
  }

  if @fuel is none { @fuel = :skipped(:no_time) }
}
