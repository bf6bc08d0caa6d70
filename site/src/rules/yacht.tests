import ./helpers { day, example_terms, fender_id, fenders_in, signers }
import ./parts { Grade }

const keel_repair = Repair { part: :keel, is_renewal: false, note: "" }

fn Yacht.inspect(edit self, keel: Grade, fenders: Int) {
  @sheet = fenders_in([(:on_deck, fenders)])
  @sheet.parts[:keel] = :seen(keel)
  @sheet.skip_the_rest()
}

fn Yacht.leave(edit self, keel: Grade = :sound, fenders: Int = 6) {
  @inspect(keel, fenders)
  @sign_out(day("2026-06-06"), copy @sheet, signers(), 2000)
}

fn Yacht.shown(self) -> Statement { @draft(day("2026-06-13")) else panic("she's in port") }

// Returns the refund.
fn Yacht.come_back(edit self, keel: Grade = :sound, fenders: Int = 6) -> Amount {
  @inspect(keel, fenders)
  position = @sign_back(@shown(), signers())
  @statements[position].settlement().refund
}

fn new_yacht() -> Yacht { Yacht("Thalassa", "Oceanis 40", example_terms()) }

test "only one crew pays for the same damage, until it's been put right" {
  var yacht = new_yacht()
  yacht.leave()
  expect yacht.come_back(keel: :light, fenders: 5) == 1466

  // The next departure overlooks both.
  yacht.leave()
  expect yacht.come_back(keel: :light, fenders: 5) == 2000
  yacht.repair(day("2026-06-06"), keel_repair)
  yacht.restock(day("2026-06-06"), fender_id, 1)
  yacht.leave()
  expect yacht.come_back(keel: :light, fenders: 5) == 1466
}

test "nothing is signed half done, without names, or twice" {
  var yacht = new_yacht()
  expect yacht.sign_out(day("2026-06-06"), Survey {}, signers(), 2000) fails Refusal.unfinished
  yacht.inspect(:sound, 6)
  expect yacht.sign_out(
    day("2026-06-06"),
    copy yacht.sheet,
    Signers { checker: "Eleni", skipper: " " },
    2000,
  ) fails Refusal.unsigned
  yacht.leave()
  expect yacht.sign_back(yacht.shown(), signers()) fails Refusal.unfinished
  expect yacht.leave() fails Refusal.on_charter
  shown = yacht.shown()
  expect yacht.sign_back(shown, Signers { checker: "", skipper: "Jo" }) fails Refusal.unsigned
  _ = yacht.sign_back(shown, signers())
  expect yacht.sign_back(shown, signers()) fails Refusal.in_port
}

test "a statement that has changed since it was shown isn't signed" {
  var yacht = new_yacht()
  yacht.leave()
  yacht.inspect(:sound, 6)
  shown = yacht.shown()
  yacht.inspect(:light, 6)
  expect yacht.sign_back(shown, signers()) fails Refusal.changed
}

test "the log and the prices can't be changed while she's away" {
  var yacht = new_yacht()
  yacht.leave()
  expect yacht.repair(day("2026-06-08"), keel_repair) fails Refusal.on_charter
  expect yacht.restock(day("2026-06-08"), fender_id, 1) fails Refusal.on_charter
  expect yacht.set_terms(example_terms()) fails Refusal.on_charter
}

test "her fuel can't be priced above €10 a litre" {
  var yacht = new_yacht()
  yacht.set_terms(Terms { ..example_terms(), fuel_price: 10 })
  expect yacht.set_terms(Terms { ..example_terms(), fuel_price: 10.01 }) fails Refusal.dear_fuel
}

test "a repair or a restock takes back what a half-done departure check said about it" {
  var yacht = new_yacht()
  yacht.inspect(:severe, 4)
  yacht.repair(day("2026-06-06"), keel_repair)
  yacht.restock(day("2026-06-06"), fender_id, 2)
  expect not yacht.sheet.parts.has(:keel) and not yacht.sheet.lockers.has(:on_deck)
  expect yacht.sheet.checks_done() == 25
}

test "a yacht is saved and read back whole, with a dispute open" {
  var yacht = new_yacht()
  yacht.leave()
  yacht.object(:part(:keel), "We never touched bottom.")
  _ = yacht.come_back(keel: :light)
  expect yacht.statements[0].settlement().held == 504
  yacht.leave()
  expect json.decode<Yacht>(json.encode(yacht)) == yacht
}

test "settling a dispute changes its own statement alone, even while the next crew is out" {
  var yacht = new_yacht()
  for keel in [Grade.light, :moderate] {
    yacht.leave()
    yacht.object(:part(:keel), "We never touched bottom.")
    _ = yacht.come_back(keel: keel)
  }

  yacht.leave()
  line = yacht.statements[1].lines.find_where(it => it.is_disputed()) else panic("they objected")
  expect yacht.agree(2, line, 100) fails BadAgreement.not_in_dispute
  yacht.agree(1, line, 100)
  expect yacht.statements.map(it => "{it.settlement().charged} {it.settlement().held}")
    == ["0.00 504.00", "100.00 0.00"]
}

table Key | text: Str {
  zero    | "0"
  two     | "2"
  nine    | "9"
  letter  | "o"
  comma   | ","
}

type Keys = List<Key> where it.size <= 4
type Typings = List<Keys> where it.size >= 1
type Form = departure | handback | later_check

fn Yacht.sign(edit self, form: Form) {
  today = day("2026-06-13")
  match form {
    :departure => @sign_out(today, copy @sheet, signers(), 2000)
    :handback => _ = @sign_back(@shown(), signers())
    :later_check => @sign_check(today, 0, @visit(0, today), "Nikos")
  }
}

test "whatever is typed into a count, only the last is signed, and only if it's a count" (
  form: Form,
  typings: Typings,
) {
  var yacht = new_yacht()
  if form != :departure { yacht.leave() }
  yacht.inspect(:sound, 6)
  if form == :later_check {
    yacht.sheet.answer_locker(:on_deck, :skipped(:jammed))
    yacht.sign(:handback)
  }

  var count = 0
  for keys in typings {
    text = keys.map(key => Text(key.text)).join("")
    edit sheet = if form == :later_check { yacht.later_sheet } else { yacht.sheet }
    sheet.type_count(Field { locker: :on_deck, id: fender_id }, text, sheet.entered_in(:on_deck))
    count = text.to_int() else 1000
  }

  if count > 999 {
    expect yacht.sign(form) fails _
    return
  }

  yacht.sign(form)
  expect match yacht.log[yacht.log.size - 1].event {
    :inspection(signed) => signed.survey.count_aboard(fender_id) == count
    :later_check(check) => check.found.count_aboard(fender_id) == count
    else => false
  }
}
