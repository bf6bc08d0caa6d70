import ./helpers { day, fender_id, fenders_in, keel_graded, repaired, restocked, signed }

fn fewest(log: [Entry]) -> Int? { fewest_on_record(log, fender_id) }

test "damage stays on record though a later inspection overlooks it" {
  log = [signed(keel_graded(:moderate)), signed(keel_graded(:sound)), signed(Survey {})]
  expect worst_on_record(log, :keel) == :moderate
  expect worst_on_record(log, :rudder) == :sound
}

test "a repair clears the record of its own part, and only what came before it" {
  damaged = signed(keel_graded(:severe))
  expect worst_on_record([damaged, repaired(:keel)], :keel) == :sound
  expect worst_on_record([damaged, repaired(:rudder)], :keel) == :severe
  expect worst_on_record([damaged, repaired(:keel), signed(keel_graded(:light))], :keel) == :light
}

test "a shortage stays on record until it's restocked" {
  (four, six) = (signed(fenders_in([(:on_deck, 4)])), signed(fenders_in([(:on_deck, 6)])))
  expect fewest([]) is none
  expect fewest([six, four, six]) == 4
  expect fewest([four, restocked(1), six]) == 5
  expect fewest([restocked(2), four]) == 4
}

test "a count only shows a shortage if every locker that could hold the gear was opened" {
  expect fewest([signed(fenders_in([(:on_deck, 4)], shut: [:port_locker]))]) is none
  expect fewest([signed(fenders_in([(:on_deck, 4)], shut: [:chart_table]))]) == 4
}

test "an inspection that didn't list the gear says nothing about it" {
  var unlisted = signed(fenders_in([]))
  if edit unlisted.event is :inspection(inspection) { inspection.inventory = Map() }
  expect fewest([unlisted]) is none
  expect fewest([signed(fenders_in([(:on_deck, 4)])), unlisted]) == 4
}

test "a renewal starts a part's age again, and a repair doesn't" {
  launched = day("2019-04-01")
  expect fitted_on([repaired(:genoa)], :genoa, launched) == launched
  expect fitted_on([repaired(:mast, is_renewal: true)], :genoa, launched) == launched
  expect fitted_on([repaired(:genoa, is_renewal: true)], :genoa, launched) == day("2026-05-30")
}

test "a part's age goes by the renewal that was logged last, even if the clock was set back" {
  renewal = repaired(:genoa, is_renewal: true)
  log = [Entry { ..renewal, day: day("2999-01-01") }, renewal, repaired(:genoa)]
  expect fitted_on(log, :genoa, day("2019-04-01")) == day("2026-05-30")
}

fn handed_back(survey: Survey, statement: Size = 0) -> Entry {
  var entry = signed(survey)
  if edit entry.event is :inspection(inspection) { inspection.occasion = :handback(statement) }
  entry
}

fn checked(found: Survey, statement: Size = 0) -> Entry {
  Entry {
    day: day("2026-05-30"),
    event: :later_check(LaterCheck { statement, checker: "Nikos", found }),
  }
}

fn opened(locker: Locker, fenders: Int) -> Survey {
  fenders_in([(locker, fenders)], shut: Locker.all.filter(other => other != locker))
}

test "damage that a later check found is on record until it's repaired" {
  log = [handed_back(Survey {}), checked(keel_graded(:moderate)), signed(keel_graded(:sound))]
  expect worst_on_record(log, :keel) == :moderate
  expect worst_on_record(log + [repaired(:keel)], :keel) == :sound
}

test "a later check's counts are added to its own return's, and come before any restock since" {
  back = handed_back(fenders_in([(:on_deck, 3)], shut: [:port_locker, :cabins]))
  (port, cabins) = (checked(opened(:port_locker, 1)), checked(opened(:cabins, 0)))
  expect fewest([back, port]) is none
  expect fewest([back, port, cabins]) == 4
  expect fewest([back, port, restocked(1), cabins]) == 5
  expect fewest([back, port, checked(opened(:cabins, 0), statement: 1)]) is none
}

test "gear that turns up where it doesn't fit counts as if the return had seen it there" {
  back = handed_back(fenders_in([(:on_deck, 5)], shut: [:chart_table]))
  expect fewest([back]) == 5
  expect fewest([back, checked(opened(:chart_table, 1))]) == 6
}
