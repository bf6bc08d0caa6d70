import ./helpers { day, example_terms, fender_id, inspect, new_yacht, sign_later_check, signers }
import ./parts { Grade }
import ./sample { come_back, leave }

const keel_repair = Repair { part: :keel, is_renewal: false, note: "" }
const left_on = day("2026-06-06")
const back_on = day("2026-06-13")

fn Yacht.shown(self) -> Statement { @draft(back_on) else panic("she's in port") }

// She leaves with a sound keel and six fenders.
fn Yacht.leave_in_order(edit self) {
  inspect(edit self)
  leave(edit self, left_on, "Jo")
}

fn Yacht.refund_with(edit self, keel: Grade, fenders: Int = 6) -> Amount {
  inspect(edit self, keel: keel, fenders: fenders)
  come_back(edit self, back_on).settlement().refund
}

test "only one crew pays for the same damage, until it's been put right" {
  var yacht = new_yacht()
  yacht.leave_in_order()
  expect yacht.refund_with(:light, fenders: 5) == 1466

  // The next departure overlooks both.
  yacht.leave_in_order()
  expect yacht.refund_with(:light, fenders: 5) == 2000
  yacht.repair(left_on, keel_repair)
  yacht.restock(left_on, fender_id, 1)
  yacht.leave_in_order()
  expect yacht.refund_with(:light, fenders: 5) == 1466
}

test "nothing is signed half done, without names, or twice" {
  var yacht = new_yacht()
  expect yacht.sign_out(left_on, Survey {}, signers(), 2000) fails Refusal.sheet_unfinished
  inspect(edit yacht)
  expect yacht.sign_out(
    left_on,
    copy yacht.sheet,
    Signers { checker: "Eleni", skipper: " " },
    2000,
  ) fails Refusal.signer_unnamed
  yacht.leave_in_order()
  expect yacht.sign_back(yacht.shown(), signers()) fails Refusal.sheet_unfinished
  expect yacht.leave_in_order() fails Refusal.on_charter
  shown = yacht.shown()
  expect yacht.sign_back(shown, Signers { checker: "", skipper: "Jo" }) fails Refusal.signer_unnamed
  _ = yacht.sign_back(shown, signers())
  expect yacht.sign_back(shown, signers()) fails Refusal.in_port
}

test "a statement that has changed since it was shown isn't signed" {
  var yacht = new_yacht()
  yacht.leave_in_order()
  inspect(edit yacht)
  shown = yacht.shown()
  inspect(edit yacht, keel: :light)
  expect yacht.sign_back(shown, signers()) fails Refusal.statement_changed
}

test "the log and the prices can't be changed while she's away" {
  var yacht = new_yacht()
  yacht.leave_in_order()
  expect yacht.repair(day("2026-06-08"), keel_repair) fails Refusal.on_charter
  expect yacht.restock(day("2026-06-08"), fender_id, 1) fails Refusal.on_charter
  expect yacht.set_terms(example_terms()) fails Refusal.on_charter
}

test "her fuel can't be priced above €10 a litre" {
  var yacht = new_yacht()
  yacht.set_terms(Terms { ..example_terms(), fuel_price: 10 })
  expect yacht.set_terms(Terms { ..example_terms(), fuel_price: 10.01 }) fails Refusal.dear_fuel
}

test "a repair or a restock takes back what a half-done departure check said about it" {
  var yacht = new_yacht()
  inspect(edit yacht, keel: :severe, fenders: 4)
  yacht.repair(left_on, keel_repair)
  yacht.restock(left_on, fender_id, 2)
  expect not yacht.sheet.parts.has(:keel) and not yacht.sheet.lockers.has(:on_deck)
  expect yacht.sheet.checks_done() == 25
}

test "a yacht is saved and read back whole, with a dispute open" {
  var yacht = new_yacht()
  yacht.leave_in_order()
  yacht.object(:part(:keel), "We never touched bottom.")
  _ = yacht.refund_with(:light)
  expect yacht.statements[0].settlement().held == 504
  yacht.leave_in_order()
  expect json.decode<Yacht>(json.encode(yacht)) == yacht
}

test "settling a dispute changes its own statement alone, even while the next crew is out" {
  var yacht = new_yacht()
  for keel in [Grade.light, :moderate] {
    yacht.leave_in_order()
    yacht.object(:part(:keel), "We never touched bottom.")
    _ = yacht.refund_with(keel)
  }

  yacht.leave_in_order()
  line = yacht.statements[1].lines.find_where(it => it.is_disputed()) else panic("they objected")
  expect yacht.agree(2, line, 100) fails Refusal.not_in_dispute
  yacht.agree(1, line, 100)
  expect yacht.statements.map(it => "{it.settlement().charged} {it.settlement().held}")
    == ["0.00 504.00", "100.00 0.00"]
}

table Key | text: Str {
  zero    | "0"
  two     | "2"
  nine    | "9"
  letter  | "o"
  comma   | ","
}

type Keys = List<Key> where it.size <= 4
type Typings = List<Keys> where it.size >= 1
type Form = departure | handback | later_check

fn Yacht.sign(edit self, form: Form) {
  match form {
    :departure => leave(edit self, back_on, "Jo")
    :handback => come_back(edit self, back_on)
    :later_check => sign_later_check(edit self, back_on)
  }
}

test "whatever is typed into a count, only the last is signed, and only if it's a count" (
  form: Form,
  typings: Typings,
) {
  var yacht = new_yacht()
  if form != :departure { yacht.leave_in_order() }
  inspect(edit yacht)
  if form == :later_check {
    yacht.sheet.answer_locker(:on_deck, :skipped(:jammed))
    yacht.sign(:handback)
  }

  var count = 0
  for keys in typings {
    text = keys.map(key => Text(key.text)).join("")
    edit sheet = if form == :later_check { yacht.later_sheet } else { yacht.sheet }
    sheet.type_count(Field { locker: :on_deck, id: fender_id }, text, sheet.entered_in(:on_deck))
    count = text.to_int() else 1000
  }

  if count > 999 {
    expect yacht.sign(form) fails _
    return
  }

  yacht.sign(form)
  expect match yacht.log[yacht.log.size - 1].event {
    :inspection(signed) => signed.survey.count_aboard(fender_id) == count
    :later_check(check) => check.found.count_aboard(fender_id) == count
    else => false
  }
}
