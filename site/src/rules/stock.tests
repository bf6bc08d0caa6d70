// Follows one dinghy through drawn charters, beside a plain model of where it was last seen.
import time
import ./expected { expected_later, lockers_as_expected, set_count, skip_locker }
import ./gear { Gear, Locker }
import ./helpers { day, example_terms, fenders, sign_later_check }
import ./refit { add_gear, change_gear, remove_gear }
import ./sample { come_back, leave }
import ./yacht { Yacht }

// It's kept on deck.
const places: List<Locker> = [:on_deck, :anchor_locker, :cabins]

type Place = Locker where places.has(it)
type Places = List<Place> where it.size <= 3

// A checker takes the lockers as listed, or counts by hand what lies in one of them, or in none.
type Look = as_listed | by_hand(Place?)
data Check { look: Look, shut: Places }

// To `mistype` is to save a higher number and then put it back, and to `relist` is to take the line
// off the inventory and add it again.
type Job = restock | mistype | relist

// Each of `visits` is a later check of one locker. The next departure's lockers may be taken as
// listed before those. The job is done if the dinghy is unfound, perhaps after the seven days.
data Week {
  departure: Check,
  back: Check,
  visits: Places,
  is_listed_early: Bool,
  job: Job?,
  is_job_late: Bool,
}

type Weeks = List<Week> where it.size <= 5

const id = 1

fn dinghy() -> Gear { Gear { ..fenders(), name: "Dinghy", quantity: 1 } }

data Model {
  yacht: Yacht,
  today: time.Date = day("2026-06-06"),
  last_seen: Place? = :on_deck,

  // A search of every locker found none, and there has been no restock since.
  is_short: Bool = false,
}

fn Model.is_listed(self) -> Bool { @last_seen is not none and not @is_short }

fn Model.note(edit self, lies_in: Place?, shut: [Place]) {
  if lies_in is some(place) and not shut.has(place) {
    @last_seen = place
  } else if @last_seen is some(place) and not shut.has(place) {
    @last_seen = none
  }

  if lies_in is none and shut.is_empty() { @is_short = true }
}

// Fills in the sheet, and returns where the dinghy lies by that checker's account.
fn Model.inspect(edit self, check: Check, listed_in: Place?) -> Place? {
  lies_in = if check.look is :by_hand(place) { place } else { listed_in }
  if check.look is :by_hand(_) {
    for place in places {
      set_count(edit @yacht, place, id, if lies_in == place { 1 } else { 0 })
    }
  }

  for place in check.shut { skip_locker(edit @yacht, place, :jammed) }
  lockers_as_expected(edit @yacht)
  @yacht.sheet.skip_the_rest()
  is_seen = lies_in is some(place) and not check.shut.has(place)
  expect @yacht.sheet.count_aboard(id) == if is_seen { 1 } else { 0 }
  lies_in
}

fn Model.visit(edit self, place: Place, look: Look, lies_in: Place?) {
  var contents = expected_later(@yacht.last_return() else panic("she's back"), place)
  if look is :by_hand(_) {
    contents[id] = if lies_in == place { 1 } else { 0 }
  }

  @yacht.later_sheet.lockers[place] = :seen(contents)
  sign_later_check(edit @yacht, @today)
}

fn Model.work(edit self, job: Job) {
  match job {
    :restock => {
      @yacht.restock(@today, id, 1)
      (@last_seen, @is_short) = (:on_deck, false)
    }
    :mistype => for gear in [Gear { ..dinghy(), quantity: 2 }, dinghy()] {
      change_gear(edit @yacht, @today, id, gear)
    }
    :relist => {
      remove_gear(edit @yacht, id)
      add_gear(edit @yacht, @today, dinghy())
    }
  }
}

fn Model.play(edit self, week: Week) {
  (departure, back) = (week.departure, week.back)
  left_in = @inspect(departure, if @is_listed() { :on_deck } else { none })
  leave(edit @yacht, @today, "Jo")
  is_taken = left_in is some(place) and not departure.shut.has(place)
  is_home_shut = departure.shut.has(:on_deck)
  if is_taken or not is_home_shut { @note(left_in, departure.shut) }

  is_presumed_home = is_home_shut and @is_listed()
  lies_in =
    @inspect(back, if is_taken { left_in } else if is_presumed_home { :on_deck } else { none })
  statement = come_back(edit @yacht, @today)
  is_lost = is_taken and not @is_short and lies_in is none and back.shut.is_empty()
  expect statement.settlement().charged == if is_lost { 30 } else { 0 }
  @note(lies_in, back.shut)

  if week.is_listed_early { lockers_as_expected(edit @yacht) }
  var shut = copy back.shut
  for place in week.visits {
    if not shut.has(place) { continue }
    @visit(place, back.look, lies_in)
    shut.retain(it => it != place)
    @note(lies_in, shut)
  }

  if week.is_job_late { @today = day("2026-06-14") }
  if @last_seen is none and week.job is some(job) { @work(job) }
  @today = day("2026-06-06")
}

test "gear is listed, and paid for, only while it's where it was last seen" (weeks: Weeks) {
  var terms = example_terms()
  terms.inventory[id] = dinghy()
  var model = Model { yacht: Yacht("Thalassa", "Oceanis 40", terms) }
  for week in weeks { model.play(week) }
  lockers_as_expected(edit model.yacht)
  expect model.yacht.sheet.count_aboard(id) == if model.is_listed() { 1 } else { 0 }
}
