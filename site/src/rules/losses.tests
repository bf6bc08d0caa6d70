import ./helpers { compared, fender_id, fenders, fenders_in, restocked, signed }
import ./log { Entry }
import ./survey { Survey }

fn judged(departure: Survey, back: Survey, earlier: List<Entry> = []) -> Text {
  finding = judge_gear(compared(departure, back, earlier: earlier), fender_id, fenders())
  "{finding.verdict.label} {finding.amount()}"
}

fn on_deck(count: Int) -> Survey { fenders_in([(:on_deck, count)]) }

test "each missing piece is charged at what it's still worth" {
  expect judged(on_deck(6), on_deck(4)) == "Missing 60.00"
  expect judged(on_deck(6), on_deck(6)) == "In order 0.00"
  expect judged(on_deck(6), on_deck(7)) == "In order 0.00"
}

test "gear that's found elsewhere aboard isn't missing" {
  expect judged(on_deck(6), fenders_in([(:on_deck, 3), (:cabins, 3)])) == "Found elsewhere 0.00"
  expect judged(on_deck(6), fenders_in([(:on_deck, 3), (:cabins, 2)])) == "Missing 30.00"
}

test "gear isn't missing while a locker that could hold it is shut" {
  expect judged(on_deck(6), fenders_in([(:on_deck, 4)], shut: [:cabins])) == "Not examined 0.00"
  four = fenders_in([(:on_deck, 4)], shut: [:chart_table])
  expect judged(on_deck(6), four) == "Missing 60.00"
  expect judged(fenders_in([(:on_deck, 4), (:chart_table, 2)]), four) == "Not examined 0.00"
}

test "the crew answers only for what was seen at departure" {
  expect judged(on_deck(5), on_deck(5)) == "Already recorded 0.00"
  expect judged(fenders_in([], shut: [:on_deck]), on_deck(0)) == "Not checked at departure 0.00"
  expect judged(fenders_in([(:cabins, 2)], shut: [:on_deck]), on_deck(1)) == "Missing 30.00"
}

test "the crew answers for no more than she carries, whatever the departure counted" {
  expect judged(on_deck(66), on_deck(6)) == "In order 0.00"
  expect judged(on_deck(66), on_deck(5)) == "Missing 30.00"
  counted_twice = fenders_in([(:on_deck, 6), (:cabins, 1)])
  expect judged(counted_twice, fenders_in([(:on_deck, 5), (:cabins, 1)])) == "In order 0.00"
}

test "an old shortage that the departure overlooked isn't charged, unless it had been restocked" {
  short = signed(on_deck(5))
  expect judged(on_deck(6), on_deck(5), earlier: [short]) == "Already recorded 0.00"
  expect judged(on_deck(6), on_deck(4), earlier: [short]) == "Missing 30.00"
  expect judged(on_deck(6), on_deck(4), earlier: [short, restocked(1)]) == "Missing 60.00"
}

fn fuel(then: Eighths?, now: Eighths?) -> Text {
  departure = Survey { fuel: then.map(eighths => :seen(eighths)) }
  back = Survey { fuel: now.map(eighths => :seen(eighths)) }
  finding = judge_fuel(compared(departure, back))
  "{finding.verdict.label} {finding.amount()}"
}

// Three eighths of 150 litres is 56 whole litres, and two eighths is 37.
test "fuel is owed back to the level that she left with" {
  expect fuel(8, 5) == "Fuel short 109.20"
  expect fuel(6, 4) == "Fuel short 72.15"
  expect fuel(6, 6) == "In order 0.00" and fuel(6, 8) == "In order 0.00"
  expect fuel(none, 1) == "Not checked at departure 0.00"
  expect fuel(8, none) == "Not examined 0.00"
}
