// Plays drawn seasons through a yacht, beside what really happened aboard and a plain model of
// README.md's rules. The model keeps running figures, and never reads the log or calls the rules.
import json
import time
import ./expected { expected_contents }
import ./finding { Subject }
import ./gear { Gear, GearId, Locker }
import ./helpers { day, fender_id, fenders, fenders_in, new_yacht }
import ./log { Repair }
import ./money { Euros }
import ./parts { Grade }
import ./refit { add_gear, change_gear, remove_gear }
import ./refusal { Refusal }
import ./sample { come_back, leave }
import ./statement { Statement }
import ./survey { Eighths, Survey }
import ./yacht { Yacht }

// There's one part, one line of gear and three lockers, so that the weeks often overlap.
table Place   | locker: Locker {
  on_deck     | :on_deck
  cabins      | :cabins
  chart_table | :chart_table
}

type Few = Int where 0 <= it <= 3
type Number = Int where 3 <= it <= 9

// A checker who `overlooks` writes down a sound keel and all her fenders, whatever is there.
data Check { overlooks: Bool, has_diver: Bool, shut: Place?, gauge: Eighths? }

// To `carry` more is to put them aboard. To `mistype` is to save a number and then put it back. To
// `relist` is to take the line off the inventory and add it again, perhaps after a charter. A
// repair that's taken back was never really done.
type Job =
  | repair
  | renew
  | take_back(Few)
  | restock(Few)
  | restow(home: Place, is_bulky: Bool)
  | carry(Number)
  | mistype(Number)
  | relist(Number, is_after_charter: Bool)

// With so few, no locker reaches the 999 that its form allows.
type Jobs = List<Job> where it.size <= 4

// The base holds so many quarters of each limit, does some jobs, and then makes its visits.
data Later { quarters: Quarters, jobs: Jobs, visits: Visits }
type Quarters = Int where 0 <= it <= 4
data Visit { has_diver: Bool, opens: Bool, gauge: Eighths? }
type Visits = List<Visit> where it.size <= 3

data Week {
  departure: Check,
  knock: Grade,
  overboard: Few,
  moved_to: Place?,
  back: Check,
  objects: Bool,
  later: Later,
  jobs: Jobs,
}

type Weeks = List<Week> where it.size <= 8

const deposit_cents = 200_000

// How much of its price each grade costs.
fn percent(grade: Grade) -> Int { [0, 0, 15, 40, 100][Int(grade)] }

// What's left of a price in cents, after so many months of a life in years.
fn aged(cents: Int, months: Int, life: Int) -> Int {
  cents * (20 + 80 * max(0, life * 12 - months) / (life * 12)) / 100
}

// What the last return left open. `dues` has what the keel would cost at each grade, the fenders
// with each number found in all, and the fuel at each level.
data Open {
  has_keel: Bool = false,
  shut: Place? = none,
  has_gauge: Bool = false,
  id: GearId = fender_id,
  found: Int = 0,
  shut_in: Int = 0,
  restocked: Int = 0,
  is_in_doubt: Bool = false,
  dues: List<List<Int>> = [],
  holds: List<Int> = [0, 0, 0],
  claims: List<Int> = [0, 0, 0],
}

data Logged { at: Size, repair: Repair }

// The keel's figures, from before the repairs that can still be taken back.
data Unrepaired { keel: Grade, on_record: Int, billed: Int, fitted: Int, is_open: Bool }

data Season {
  yacht: Yacht = new_yacht(),
  gear: Gear = fenders(),
  id: GearId = fender_id,
  month: Int = 0,

  // What's really aboard.
  keel: Grade = :sound,
  stowed: List<Int> = [6, 0, 0],

  // What the record should say.
  keel_on_record: Int = 0,
  keel_fitted: Int = -72,
  fenders_on_record: Int? = none,
  carried_on_record: Int = 6,
  open: Open = Open {},
  has_unsigned_grade: Bool = false,

  // How many fenders were last seen in each place, and how many have been put aboard since.
  last_seen: List<Int>? = none,
  unplaced: Int = 0,

  // The repairs that can be taken back, and those that no longer can.
  repairs: List<Logged> = [],
  closed: List<Logged> = [],
  unrepaired: Unrepaired? = none,

  // What the crews have been asked to pay for. The keel's is a percentage, since its last repair.
  keel_billed: Int = 0,
  fenders_billed: Int = 0,
  fenders_lost: Int = 0,
}

// The charters are a month apart, so that ages move.
fn Season.today(self) -> time.Date { day("2026-06-06").plus_months(@month) else panic("too late") }

fn Season.can_hold(self, place: Place) -> Bool {
  place != :chart_table or not @gear.is_bulky or @gear.home == :chart_table
}

fn Season.home(self) -> Int {
  Int(Place.from_name(@gear.home.name) else panic("that's no place"))
}

// Fills in the sheet, and returns the fenders that were seen in each place.
fn Season.inspect(edit self, check: Check) -> List<Int> {
  var counts = copy @stowed, sheet = Survey { fuel: check.gauge.map(level => :seen(level)) }
  if check.overlooks { counts[@home()] += max(0, @gear.quantity - counts.sum()) }
  if check.has_diver {
    sheet.parts[:keel] = :seen(if check.overlooks { :sound } else { @keel })
  }

  for locker in Locker.all { sheet.lockers[locker] = :seen(Map()) }
  for place in Place.all {
    sheet.lockers[place.locker] = :seen(Map.of([counts[Int(place)]], it => (@id, it)))
  }

  if check.shut is some(place) {
    sheet.lockers[place.locker] = :skipped(:jammed)
    counts[Int(place)] = 0
  }

  sheet.skip_the_rest()
  @yacht.sheet = sheet
  counts
}

fn Season.put_on_record(edit self, check: Check, found: Int) {
  if check.has_diver and not check.overlooks {
    @keel_on_record = max(@keel_on_record, percent(@keel))
  }

  @carried_on_record = @gear.quantity
  if check.shut is some(place) and @can_hold(place) { return }
  @fenders_on_record = min(found, @fenders_on_record else found)
}

// Fenders that don't turn up stay where they were last seen, unless they were looked for there.
fn Season.look(edit self, counts: [Int], looked_in: fn(Place) -> Bool) {
  var before = copy @last_seen else List.filled(3, 0)
  before[@home()] += if @last_seen is none { @gear.quantity } else { @unplaced }
  var after: List<Int> = counts
  for place in [Place.on_deck, :chart_table, :cabins] {
    if looked_in(place) { continue }
    while after[Int(place)] < before[Int(place)]
        and after.sum() < min(before.sum(), @gear.quantity) {
      after[Int(place)] += 1
    }
  }

  (@last_seen, @unplaced) = (after, 0)
}

fn Season.accounted_for(self) -> Int? { (try @last_seen).sum() + @unplaced }

// What her next departure should list.
fn Season.listed(self) -> Int {
  min(@gear.quantity, min(@fenders_on_record else 999, @accounted_for() else 999))
}

fn Season.sail(edit self, week: Week) {
  if Int(week.knock) > Int(@keel) { @keel = week.knock }
  for _ in 0..week.overboard {
    from = @stowed.find_where(count => count > 0) else break
    @stowed[from] -= 1
    @fenders_lost += 1
  }

  if week.moved_to is some(place) and @can_hold(place) and @stowed[@home()] > 0 {
    @stowed[@home()] -= 1
    @stowed[Int(place)] += 1
  }
}

// What the keel, the fenders and the fuel should cost this week's crew, in cents.
fn Season.due(self, week: Week, taken: [Int], found: [Int]) -> List<Int> {
  (departure, back) = (week.departure, week.back)
  is_keel_seen = departure.has_diver and back.has_diver and not back.overlooks
  step = if is_keel_seen { max(0, percent(@keel) - @keel_on_record) } else { 0 }
  could_hide = back.shut is some(place) and (@can_hold(place) or taken[Int(place)] > 0)
  owed = min(min(taken.sum(), @gear.quantity), @fenders_on_record else taken.sum())
  missing = if could_hide { 0 } else { max(0, owed - found.sum()) }
  burnt = if departure.gauge is some(then) and back.gauge is some(now) { then - now } else { 0 }
  [
    aged(4000 * step, @month - @keel_fitted, 30),
    aged(5000 * missing, @month + 24, 4),
    195 * (150 * max(0, burnt) / 8),
  ]
}

// Whatever a later check finds is judged as the return would have judged it.
fn Season.left_open(self, week: Week, taken: [Int], found: [Int]) -> Open {
  back = week.back
  seen = Week { ..week, back: Check { ..careful, gauge: none } }
  has_hiding_place = back.shut is some(place) and @can_hold(place)
  keel = Grade.all.map(grade => Season { ..self, keel: grade }.due(seen, taken, found)[0])
  gear = List.filled_by(taken.sum() + 1, count => @due(seen, taken, [count])[1])
  fuel = List.filled_by(
    9,
    level => @due(Week { ..seen, back: Check { ..careful, gauge: level } }, taken, found)[2],
  )
  limits = [
    if back.has_diver { 0 } else { keel[4] },
    if has_hiding_place { gear[min(found.sum(), taken.sum())] } else { 0 },
    if back.gauge is none { fuel[0] } else { 0 },
  ]

  Open {
    has_keel: not back.has_diver,
    shut: back.shut,
    has_gauge: back.gauge is none,
    id: @id,
    found: found.sum(),
    shut_in: if back.shut is some(place) { @stowed[Int(place)] } else { 0 },
    is_in_doubt: has_hiding_place and found.sum() < @gear.quantity,
    dues: [keel, gear, fuel],
    holds: limits.map(limit => limit * week.later.quarters / 4),
  }
}

// Asks for the model's holds, and for a cent over each limit.
fn Season.hold(edit self, quarters: Quarters) {
  for at, subject in @subjects() {
    cents = @open.holds[at]
    if cents > 0 { @yacht.hold(subject, Euros.units(cents)) }
    if quarters == 4 {
      expect @yacht.hold(subject, Euros.units(cents + 1)) fails Refusal.hold_over_limit
    }
  }
}

fn Season.decide(edit self, at: Int, finding: Int) {
  dues = @open.dues[at]
  @open.claims[at] = min(@open.holds[at], dues[min(finding, dues.size - 1)])
  @open.holds[at] = 0
}

// The checker counts what the crew left, and writes down even what can no longer be recorded.
fn Season.visit(edit self, visit: Visit, position: Size) {
  was = copy @open
  var sheet = Survey { fuel: visit.gauge.map(level => :seen(level)) }
  if visit.has_diver { sheet.parts[:keel] = :seen(@keel) }
  @has_unsigned_grade = visit.has_diver and not @open.has_keel
  if visit.has_diver and @open.has_keel {
    @decide(0, Int(@keel))
    (@open.has_keel, @keel_on_record) = (false, max(@keel_on_record, percent(@keel)))
  }

  if visit.opens and was.shut is some(place) {
    sheet.lockers[place.locker] = :seen(Map.of([was.shut_in], it => (was.id, it)))
    @decide(1, was.found + was.shut_in)
    (@open.shut, @open.is_in_doubt) = (none, false)
    aboard = was.found + was.shut_in + was.restocked
    if @id == was.id {
      if edit @last_seen is some(seen) { seen[Int(place)] = was.shut_in }
      @fenders_on_record = min(aboard, @fenders_on_record else aboard)
    }
  }

  if visit.gauge is some(level) and @open.has_gauge {
    @decide(2, level)
    @open.has_gauge = false
  }

  @yacht.later_sheet = sheet
  found = @yacht.signable_later_sheet(position, @today())
  if @open == was {
    expect @yacht.sign_later_check(@today(), position, found, "Nikos") fails _
  } else {
    @yacht.sign_later_check(@today(), position, found, "Nikos")
  }

  // If she has been out again, these answers would be taken for a check of the newer return.
  if position + 1 < @yacht.statements.size { @yacht.later_sheet = Survey {} }
}

// Returns the last statement as it then stands.
fn Season.follow_up(edit self, later: Later) -> Statement {
  position = @yacht.statements.size - 1
  for job in later.jobs { @work(job) }
  for visit in later.visits { @visit(visit, position) }
  statement = copy @yacht.statements[position]
  claims = Statement { ..statement, lines: statement.lines.filter(line => line.is_found_later()) }
  @keel_billed += new_price_on(claims, :part(:keel)) / 4000
  @fenders_billed += new_price_on(claims, :gear(@open.id)) / 5000
  statement
}

fn Season.subjects(self) -> List<Subject> { [:part(:keel), :gear(@id), :fuel] }

// A grade that was entered while a repair stood keeps her in port once that's been taken back.
fn Season.leave(edit self) {
  if @has_unsigned_grade and @open.has_keel {
    expect leave(edit @yacht, @today(), "Jo") fails Refusal.later_check_unsigned
    @yacht.later_sheet.forget(:part(:keel))
  }

  leave(edit @yacht, @today(), "Jo")
  @closed.append(replace(edit @repairs, []))
  @has_unsigned_grade = false
}

// Returns the statement that was signed, and what should have been on it.
fn Season.charter(edit self, week: Week) -> (Statement, List<Int>) {
  taken = @inspect(week.departure)
  @leave()
  @put_on_record(week.departure, taken.sum())
  is_home_open = week.departure.shut != Place.all[@home()]
  @look(taken, place => is_home_open and week.departure.shut != place)
  @sail(week)
  found = @inspect(week.back)
  due = @due(week, taken, found)
  @open = @left_open(week, taken, found)
  @hold(week.later.quarters)
  @month += 1
  if week.objects { @yacht.object(:part(:keel), "We never touched bottom.") }
  statement = come_back(edit @yacht, @today())
  @put_on_record(week.back, found.sum())
  @look(found, place => week.back.shut != place)
  @keel_billed += new_price_on(statement, :part(:keel)) / 4000
  @fenders_billed += new_price_on(statement, :gear(@id)) / 5000
  (statement, due)
}

fn Season.put_aboard(edit self, count: Int) {
  @stowed[@home()] += count
  @open.restocked += count
  @unplaced += count
  @carried_on_record = max(@carried_on_record, @gear.quantity)
  @fenders_on_record = @fenders_on_record.map(it => it + count)
}

fn Season.is_in_doubt(self) -> Bool {
  @open.is_in_doubt
    or (@accounted_for() is some(count)
      and count < min(@carried_on_record, @fenders_on_record else 999))
}

fn Season.is_short(self) -> Bool {
  @is_in_doubt()
    or (@fenders_on_record is some(count) and count < max(@gear.quantity, @carried_on_record))
}

fn Season.renumber(edit self, quantity: Number) {
  if not @is_short() {
    more = max(0, quantity - @gear.quantity)
    @fenders_on_record = @fenders_on_record.map(it => it + more)
    @open.restocked += more
    @unplaced += more
    if more > 0 { @carried_on_record = max(@carried_on_record, quantity) }
  }

  @gear.quantity = quantity
  change_gear(edit @yacht, @today(), @id, @gear)
}

// Gear that wasn't short comes back as new, and the base then puts aboard whatever is lacking. If
// it's in doubt, the base puts aboard only what it adds to the number.
fn Season.relist(edit self, quantity: Number, is_after_charter: Bool) {
  remove_gear(edit @yacht, @id)
  if is_after_charter { @charter_without_fenders() }
  was_short = @is_short()
  if @is_in_doubt() { @stowed[@home()] += max(0, quantity - @gear.quantity) }
  @gear = Gear {
    ..@gear,
    quantity,
    name: if @gear.name == "Fenders" { "FENDERS" } else { "Fenders" },
  }

  add_gear(edit @yacht, @today(), @gear)
  @id = @yacht.terms.inventory.keys()[0]
  if not was_short {
    @stowed[@home()] += max(0, quantity - @stowed.sum())
    (@fenders_on_record, @carried_on_record, @last_seen) = (none, 0, none)
  }
}

// Every locker is opened both times, and nobody counts what isn't listed.
fn Season.charter_without_fenders(edit self) {
  var sheet = fenders_in([])
  sheet.skip_the_rest()
  @yacht.sheet = sheet
  @leave()
  @open = Open { claims: @open.claims }
  @yacht.sheet = sheet
  come_back(edit @yacht, @today())
}

fn Season.mend(edit self, repair: Repair) {
  (@keel, @keel_on_record, @keel_billed) = (:sound, 0, 0)
  (@open.has_keel, @open.holds[0]) = (false, 0)
  if repair.is_renewal { @keel_fitted = @month }
}

fn Season.repair(edit self, repair: Repair) {
  if @repairs.is_empty() {
    @unrepaired = Unrepaired {
      keel: @keel,
      on_record: @keel_on_record,
      billed: @keel_billed,
      fitted: @keel_fitted,
      is_open: @open.has_keel,
    }
  }

  @repairs.push(Logged { at: @yacht.log.size, repair })
  @yacht.repair(@today(), repair)
  @mend(repair)
}

// Goes back to before the repairs, and does the others again. The keel's hold stays released.
fn Season.take_back(edit self, choice: Few) {
  for it in copy @closed {
    expect @yacht.take_back(@today(), it.at, it.repair, "Wrong yacht", "Nikos") fails _
  }

  if @repairs.is_empty() { return }
  mistake = @repairs.remove(choice % @repairs.size)
  @yacht.take_back(@today(), mistake.at, mistake.repair, "Wrong yacht", "Nikos")
  @closed.push(mistake)
  was = @unrepaired else panic("the first repair kept it")
  (@keel, @keel_on_record, @keel_billed) = (was.keel, was.on_record, was.billed)
  (@keel_fitted, @open.has_keel) = (was.fitted, was.is_open)
  for other in copy @repairs { @mend(other.repair) }
}

fn Season.work(edit self, job: Job) {
  match job {
    :repair | :renew => @repair(Repair { part: :keel, is_renewal: job == :renew, note: "" })
    :take_back(choice) => @take_back(choice)
    :restock(count) => if count > 0 {
      @yacht.restock(@today(), @id, count)
      @put_aboard(count)
    }
    :restow(home, is_bulky) => {
      @gear = Gear { ..@gear, home: home.locker, is_bulky }
      change_gear(edit @yacht, @today(), @id, @gear)
      aboard = @stowed.sum()
      @stowed = Place.all.map(place => if place == home { aboard } else { 0 })
    }
    :carry(quantity) => {
      @stowed[@home()] += max(0, quantity - @gear.quantity)
      @renumber(quantity)
    }
    :mistype(quantity) => {
      meant = copy @gear.quantity
      @renumber(quantity)
      @renumber(meant)
    }
    :relist(quantity, is_after_charter) => @relist(quantity, is_after_charter)
  }
}

fn new_price_on(statement: Statement, subject: Subject) -> Int {
  statement.lines.filter(it => it.finding.subject == subject).sum(it => it.finding.cost.units)
}

fn amount_on(statement: Statement, subject: Subject) -> Int {
  statement.lines.filter(it => it.finding.subject == subject).sum(it => it.finding.amount().units)
}

fn in_cents(statement: Statement) -> List<Int> {
  settlement = statement.settlement()
  [settlement.charged.units, settlement.held.units, settlement.refund.units]
}

test "two crews never pay for the same loss, whatever the checkers overlook" (weeks: Weeks) {
  var season = Season {}
  for week in weeks {
    _ = season.charter(week)
    _ = season.follow_up(week.later)
    expect season.keel_billed <= percent(season.keel)
    expect season.fenders_billed <= season.fenders_lost
    for job in week.jobs { season.work(job) }
  }
}

test "every statement of a season comes to what the plain model says" (weeks: Weeks) {
  expect_as_modelled(weeks)
}

fn expect_as_modelled(weeks: [Week]) {
  var season = Season {}
  for week in weeks {
    (statement, due) = season.charter(week)
    expect season.subjects().map(subject => amount_on(statement, subject)) == due
    disputed = if week.objects { due[0] } else { 0 }
    charged = min(deposit_cents, due.sum() - disputed)
    held = min(disputed + season.open.holds.sum(), deposit_cents - charged)
    expect in_cents(statement) == [charged, held, deposit_cents - charged - held]
    followed_up = season.follow_up(week.later)
    still_held =
      min(disputed + season.open.claims.sum() + season.open.holds.sum(), deposit_cents - charged)
    expect in_cents(followed_up) == [charged, still_held, deposit_cents - charged - still_held]
    expect followed_up.as_signed() == statement
    expect followed_up.follow_ups.sum(it => it.refunded.units) == held - still_held
    for job in week.jobs { season.work(job) }
    expect expected_contents(season.yacht, season.gear.home).get(season.id) == season.listed()
  }

  expect json.decode<Yacht>(json.encode(season.yacht)) == season.yacht
}

const careful = Check { overlooks: false, has_diver: true, shut: none, gauge: 8 }

const quiet = Week {
  departure: careful,
  knock: :sound,
  overboard: 0,
  moved_to: none,
  back: careful,
  objects: false,
  later: Later { quarters: 0, jobs: [], visits: [] },
  jobs: [],
}

// Drawn seasons seldom line up a loss, a shut locker and an edit, so this tries them all.
test "no edit of the gear lets a careless departure bill a paid loss to the next crew" {
  var season = Season {}
  back = Check { ..careful, shut: each(none, some(Place.chart_table)) }
  _ = season.charter(Week { ..quiet, overboard: 2, back })
  expect season.fenders_billed == 2
  season.work(:restow(Place.all[each(0..3)], each(false, true)))
  season.work(:mistype(each(3..=9)))
  _ = season.charter(Week { ..quiet, departure: Check { ..careful, overlooks: true } })
  expect season.fenders_billed == 2
}

// Two of her six are paid for. The numbers are below, at and above the four that are left.
test "nor does taking it off and adding it again, and the rest can still be charged for" {
  var season = Season {}
  _ = season.charter(Week { ..quiet, overboard: 2 })
  season.renumber(each(3, 4, 6))
  for _ in 0..2 { season.relist(each(3, 4, 6), each(false, true)) }
  season.renumber(6)
  careless = Week { ..quiet, departure: Check { ..careful, overlooks: true } }
  _ = season.charter(careless)
  expect season.fenders_billed == 2
  _ = season.charter(Week { ..careless, overboard: 1 })
  expect season.fenders_billed == 3
}

// The base orders more while she's short, and only those that are restocked ever come aboard.
test "no crew pays for gear that was listed and never put aboard" {
  var season = Season {}
  _ = season.charter(Week { ..quiet, overboard: 2 })
  if each(false, true) { season.relist(8, false) } else { season.renumber(8) }
  season.work(:restock(each(0..=3)))
  season.work(:mistype(each(3..=9)))
  _ = season.charter(Week { ..quiet, departure: Check { ..careful, overlooks: true } })
  expect season.fenders_billed == 2
}

// Two fenders are lost, and the gear is edited while a locker that could hold them is still shut.
test "no edit before a later check lets the next crew be billed for what that check finds" {
  var season = Season {}
  job = each(Job.mistype(3), Job.mistype(9), Job.relist(6, false), Job.restock(0))
  visits: Visits = [Visit { has_diver: false, opens: true, gauge: none }]
  later = Later { quarters: 4, jobs: [job], visits }
  _ = season.charter(Week {
    ..quiet,
    overboard: 2,
    back: Check { ..careful, shut: :cabins },
    later,
  })

  _ = season.follow_up(later)
  expect season.fenders_billed == 2
  _ = season.charter(Week { ..quiet, departure: Check { ..careful, overlooks: true } })
  expect season.fenders_billed == 2
}

// Drawn seasons seldom take back one of several repairs, so this tries each run of four such jobs,
// on either side of a later check of a keel that was held for.
test "repairs that are taken back in any order leave what the plain model says" {
  choices = [Job.repair, :renew, :take_back(0), :take_back(1)]
  jobs = [choices[each(0..2)], choices[each(0..4)], choices[each(0..4)], choices[each(0..4)]]
  visits: Visits = [Visit { has_diver: true, opens: false, gauge: none }]
  checked_at = each(0, 2, 4)
  first = Week {
    ..quiet,
    knock: :light,
    back: Check { ..careful, has_diver: false },
    later: Later { quarters: 4, jobs: jobs[..checked_at], visits },
    jobs: jobs[checked_at..],
  }

  departure = Check { ..careful, overlooks: true }
  expect_as_modelled([first, Week { ..quiet, departure, knock: :moderate, jobs: [:take_back(0)] }])
}
