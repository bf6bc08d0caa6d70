// What becomes of a saved yacht that has been edited by hand.
import json
import ./helpers { day, fenders_in, inspect, new_yacht, sign_later_check }
import ./sample { come_back, leave }
import ./yacht { Yacht }

// Her first crew is charged for a fender and fuel, and disputes the keel. The second makes the keel
// worse, and the third is still out. Those two departures overlook the keel.
fn saved() -> Text {
  var yacht = new_yacht()
  inspect(edit yacht, keel: :wear, fenders: 6, fuel: 7)
  leave(edit yacht, day("2026-06-06"), "Jo")
  inspect(edit yacht, keel: :light, fenders: 5, fuel: 3)
  yacht.object(:part(:keel), "We never touched bottom.")
  come_back(edit yacht, day("2026-06-13"))
  inspect(edit yacht, keel: :sound, fenders: 5, fuel: 8)
  leave(edit yacht, day("2026-06-20"), "Jo")
  inspect(edit yacht, keel: :moderate, fenders: 5, fuel: 8)
  come_back(edit yacht, day("2026-06-27"))
  inspect(edit yacht, keel: :sound, fenders: 5, fuel: 8)
  leave(edit yacht, day("2026-07-04"), "Jo")
  json.encode(yacht)
}

// Changes the first place that has `from`.
fn is_read_with(from: Str, to: Str) -> Bool {
  (before, some(after)) = saved().cut_text(from) else panic("there's no {from} to edit")
  json.try_decode<Yacht>("{before}{to}{after}") is not none
}

test "a statement that its own inspections don't bear out isn't read" {
  expect not is_read_with(`{"seen":"wear"}`, `{"skipped":"no_diver"}`)
  expect not is_read_with(`{"seen":"wear"}`, `{"seen":"light"}`)
  expect not is_read_with(`{"seen":"light"}`, `{"seen":"wear"}`)
  expect not is_read_with(`{"seen":"light"}`, `{"seen":"moderate"}`)
  expect not is_read_with(`[[1,6]]`, `[[1,5]]`)
  expect not is_read_with(`"fuel":{"seen":7}`, `"fuel":{"skipped":"faulty_gauge"}`)
  expect not is_read_with(`"fuel":{"seen":3}`, `"fuel":{"seen":7}`)
  expect not is_read_with(`"verdict":"not_examined","cost":0.00`, `"verdict":"new_damage","cost":9`)
  expect not is_read_with(`"subject":{"gear":1}`, `"subject":{"gear":2}`)
  expect not is_read_with(`"returned_on":"2026-06-13"`, `"returned_on":"2026-06-14"`)
}

test "nor is a line that's repeated, or has an impossible sum" {
  expect not is_read_with(`"subject":{"gear":1}`, `"subject":"fuel"`)
  expect not is_read_with(`"cost":0.00`, `"cost":9.00`)
  expect not is_read_with(`"cost":600.00`, `"cost":-600.00`)
  expect not is_read_with(`"cost":600.00`, `"cost":46116860184273879.04`)
  expect not is_read_with(`"share":84`, `"share":101`)
  expect not is_read_with(`bottom."`, `bottom.","agreed":504.01`)
  expect not is_read_with(`"title":"Genoa"`, `"objection":{"text":""},"title":"Genoa"`)
}

test "nor is a log that's out of step with the charter or the statements" {
  expect not is_read_with(`"charter":`, `"ignored":`)
  expect not is_read_with(`"statements":`, `"ignored":`)
  expect not is_read_with(`{"handback":0}`, `{"handback":1}`)
  expect not is_read_with(`{"handback":1}`, `"departure"`)
  expect not is_read_with(`"left_on":"2026-07-04"`, `"left_on":"2020-07-04"`)
  expect not is_read_with(`{"seen":"sound"}`, `{"seen":"severe"}`)
  expect not is_read_with(`"price":50.00`, `"price":500.00`)
  expect not is_read_with(`"next_gear_id":2`, `"next_gear_id":1`)
}

test "nor is a deposit that its corrections don't lead to" {
  var yacht = json.decode<Yacht>(saved())
  yacht.correct_deposit(day("2026-07-05"), 300, "Typo", "Nikos")
  yacht.correct_deposit(day("2026-07-05"), 500, "Another typo", "Nikos")
  if each(false, true) {
    inspect(edit yacht, keel: :sound, fenders: 5, fuel: 8)
    come_back(edit yacht, day("2026-07-11"))
  }

  text = json.encode(yacht)
  expect json.try_decode<Yacht>(text) == yacht
  expect json.try_decode<Yacht>(text.replace(`"deposit":500.00`, `"deposit":50.00`)) is none
  expect json.try_decode<Yacht>(text.replace(`"from":300.00`, `"from":30.00`)) is none
}

// A fender and the keel were held for, and the keel has been claimed.
test "nor is a hold or a claim that contradicts the rest" {
  var yacht = json.decode<Yacht>(saved())
  yacht.sheet = fenders_in([(:on_deck, 4)], shut: [:cabins])
  yacht.sheet.skip_the_rest()
  yacht.hold(:part(:keel), 700)
  yacht.hold(:gear(1), 20)
  come_back(edit yacht, day("2026-07-11"))
  yacht.later_sheet.parts[:keel] = :seen(:severe)
  sign_later_check(edit yacht, day("2026-07-12"))
  text = json.encode(yacht)
  expect json.try_decode<Yacht>(text) == yacht
  (from, to) = each(
    (`"amount":20.00`, `"amount":0.00`),
    (`"amount":20.00`, `"amount":92233720368547758.07`),
    (`"amount":700.00`, `"amount":70.00`),
    (`"is_open":false`, `"is_open":true`),
    (`"subject":{"gear":1},"title"`, `"subject":{"part":"keel"},"title"`),
    (`"subject":{"gear":1},"title"`, `"subject":{"part":"mast"},"title"`),
    (`"objection":{"text":""}`, `"objection":{"text":"","agreed":700.01}`),
    (`"objection":{"text":""},`, ""),
    (`"claimed":700.00`, `"claimed":700.01`),
    (`"statement":2`, `"statement":3`),
  )

  expect text.contains(from) and json.try_decode<Yacht>(text.replace(from, to)) is none
}

// The log doesn't keep each week's prices, so the last of these can't be told from a true one.
test "an edit that contradicts nothing is read" {
  expect is_read_with(`"name":"Thalassa"`, `"name":"Argo"`)
  expect is_read_with(`bottom."`, `bottom.","agreed":504.00`)
  expect is_read_with(`"cost":600.00`, `"cost":700.00`)
}

test "whichever figure is changed, she's either refused or can still be judged and settled" {
  text = saved()
  figure = each("0", "-1", "999", "100000000000", "9223372036854775807")
  digits = ascii_set("0123456789.")
  var read_count = 0
  for at in 1..text.size {
    if not text[at].is_digit() or text[at - 1] is not (':' | ',' | '[') { continue }
    edited = "{text[..at]}{figure}{text[text.bytes.skip(at, digits)..]}"
    var yacht = json.try_decode<Yacht>(edited) else continue
    read_count += 1
    inspect(edit yacht, keel: :severe, fenders: 0, fuel: 0)
    come_back(edit yacht, day("2026-07-11"))
    for statement in yacht.statements {
      split = statement.settlement()
      expect split.charged + split.held + split.refund == statement.deposit
    }
  }

  expect read_count > 0 or figure == "-1"
}
