import ./helpers { compared, fenders_in, keel_graded, repaired, signed }
import ./log { Entry }
import ./parts { Grade }
import ./survey { Survey }

fn reason_for(title: Str, departure: Survey, back: Survey, earlier: List<Entry> = []) -> Text? {
  lines = lines_for(compared(departure, back, earlier: earlier), Map())
  lines.first_where(line => line.title == title)?.reason
}

test "a damaged part's line says what changed, and shows the sum" {
  (sound, light, severe) = (keel_graded(:sound), keel_graded(:light), keel_graded(:severe))
  expect reason_for("Keel", sound, sound) is none
  expect reason_for("Keel", sound, light)
    == "Sound at departure, now light damage. €600.00 × 84% at 6 years old."
  expect reason_for("Keel", light, severe)
    == "Light damage was signed for on 30 May 2026, now severe. Only the difference is charged. €3,400.00 × 84% at 6 years old."
  expect reason_for("Keel", sound, light, earlier: [repaired(:keel, is_renewal: true)])
    == "Sound at departure, now light damage. €600.00, as new."
}

test "old damage is dated by its first record since the last repair" {
  light = keel_graded(:light)
  var long_ago = signed(light)
  long_ago.day = helpers.day("2025-08-02")
  expect reason_for("Keel", light, light, earlier: [long_ago])
    == "Light damage was signed for on 2 Aug 2025, and no worse now."
  expect reason_for("Keel", light, light, earlier: [long_ago, repaired(:keel)])
    == "Light damage was signed for on 30 May 2026, and no worse now."
}

test "a line about gear says where it turned up, or what stayed shut" {
  six = fenders_in([(:on_deck, 6)])
  expect reason_for("Fenders", six, fenders_in([(:on_deck, 3), (:cabins, 1)]))
    == "6 at departure, 4 found now. Turned up: cabins and saloon (1). 2 × €50.00 × 60% at 2 years old."
  expect reason_for("Fenders", six, fenders_in([(:on_deck, 5)], shut: [:cabins, :chart_table]))
    == "6 at departure, 5 found now. Not opened: cabins and saloon."
  five = fenders_in([(:on_deck, 5)])
  expect reason_for("Fenders", six, five, earlier: [signed(five)])
    == "6 at departure, 5 found now. The log already showed only 5 aboard, with no restock since."
}

test "an objection is dropped once there's no charge for it" {
  var objections = Map<Subject, Text>()
  objections[:part(:keel)] = "We never touched bottom."
  charged = lines_for(compared(keel_graded(:sound), keel_graded(:light)), objections)
  expect charged.filter(line => line.is_disputed()).map(line => line.title) == ["Keel"]
  worn = lines_for(compared(keel_graded(:sound), keel_graded(:wear)), objections)
  expect not worn.any(line => line.is_disputed())
}

test "a yacht that comes back as she left costs nothing" (comparison: Comparison) {
  as_she_left = Comparison { ..comparison, back: comparison.departure }
  expect lines_for(as_she_left, Map()).all(line => line.finding.amount() == 0)
}

test "every line can be put into words" (comparison: Comparison) {
  expect lines_for(comparison, Map()).all(line => not line.reason.is_empty())
}

test "a charged part's line has each note on that part, and says when it was written" (
  part: Part,
  then: Grade,
  now: Grade,
  noted_at_departure: Set<Part>,
  noted_at_return: Set<Part>,
) {
  var departure = Survey {}, back = Survey {}
  (departure.parts[part], back.parts[part]) = (:seen(then), :seen(now))
  (departure.notes[part], back.notes[part]) = (each(" ", "old"), each(" ", "new"))
  for other in noted_at_departure { departure.notes[other] = "old {other.name}" }
  for other in noted_at_return { back.notes[other] = "new {other.name}" }
  (before, after) = (departure.notes[part].trim(), back.notes[part].trim())
  for line in lines_for(compared(departure, back), Map()) {
    if not line.finding.verdict.is_chargeable { continue }
    expect line.reason.split_text("“").list().size - 1 == [before, after].count(it => it != "")
    expect line.reason.contains("at departure: “{before}”") == (before != "")
    expect line.reason.contains("“{after}”") == (after != "")
    expect line.reason.contains("at return: “{after}”") == (before != "" and after != "")
  }
}
