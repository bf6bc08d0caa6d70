import ./helpers { day }

// Thalassa is 53 whole months old as she leaves, and her gear 19. That leaves 55% of a sail, 82% of
// the hull and 74% of a fender.
test "Thalassa's return comes to what was worked out by hand" {
  today = day("2026-06-13")
  statement = sample_fleet(today)[0].draft(today) else panic("she's on charter")
  lines = statement.lines.filter(line => line.finding.verdict != :not_examined)
  expect lines.map(line => "{line.title}: {line.finding.verdict.label} {line.finding.amount()}")
    == [
      "Genoa: Worsened 275.00",
      "Keel: Not checked at departure 0.00",
      "Transom: Already recorded 0.00",
      "Starboard quarter: New damage 196.80",
      "Cockpit: Ordinary wear 0.00",
      "Fenders: Missing 40.70",
      "Winch handles: Found elsewhere 0.00",
      "Wine glasses: Already recorded 0.00",
      "Fuel: Fuel short 48.75",
    ]
  expect statement.settlement().refund == 1938.75
}

test "the samples can be made on any day" (today: time.Date) {
  expect sample_fleet(today).map(yacht => yacht.is_on_charter()) == [true, true, false]
}
