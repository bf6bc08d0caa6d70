// Changes to a yacht's inventory and prices. Each fails while she's on charter.
import time
import ./gear { Gear, GearId, Quantity }
import ./log { Entry, Restock, fewest_on_record, restock_adds_to_record }
import ./money { Price }
import ./parts { Part }
import ./terms { Terms, is_same_name }
import ./yacht { Refusal, Yacht }

// A refit may touch her terms, her log and a half-done departure check, and nothing else.
spec fn is_otherwise_same(was: Yacht, now: Yacht) -> Bool {
  (now.name, now.model) == (was.name, was.model)
    and identical(now.charter, was.charter)
    and identical(now.statements, was.statements)
}

// Every other line of the inventory stays as it was, and so does the log's count of it.
spec fn touches_only(id: GearId, was: Yacht, now: Yacht) -> Bool {
  is_otherwise_same(was, now)
    and identical(now.terms, Terms {
      ..was.terms,
      inventory: now.terms.inventory,
      next_gear_id: now.terms.next_gear_id,
    })
    and every other: GearId {
      other == id
        or (now.terms.inventory.get(other) == was.terms.inventory.get(other)
          and fewest_on_record(now.log, other) == fewest_on_record(was.log, other))
    }
}

spec fn put_aboard(day: time.Date, id: GearId, gear: Gear, count: Quantity) -> Entry {
  Entry { day, event: :restock(Restock { id, name: gear.name, count }) }
}

spec fn is_name_free(terms: Terms, id: GearId, name: Str) -> Bool {
  every other, gear in terms.inventory { other == id or not is_same_name(gear.name, name) }
}

// New gear is logged as put aboard.
pub fn add_gear(edit yacht: Yacht, today: time.Date, gear: Gear) {
  spec was = old yacht
  claim succeeds
    == (not was.is_on_charter() and is_name_free(was.terms, was.terms.next_gear_id, gear.name))
  claim if fails { identical(yacht, was) }
  claim if succeeds {
    id = was.terms.next_gear_id
    not was.terms.inventory.has(id)
      and yacht.terms.inventory.get(id) == gear
      and yacht.terms.next_gear_id == id + 1
      and identical(yacht.log, was.log + [put_aboard(today, id, gear, gear.quantity)])
      and touches_only(id, was, yacht)
  }

  var terms = copy yacht.terms
  id = terms.add_gear(gear)
  yacht.set_terms(terms)
  yacht.restock(today, id, gear.quantity)
  proof restock_adds_to_record(was.log, yacht.log)
}

// So is a rise in the number that she carries. But while that gear is short,
// only a restock that's logged by hand adds to its record. Otherwise a number that was mistyped and
// then put back would wipe out the shortage.
pub fn change_gear(edit yacht: Yacht, today: time.Date, id: GearId, gear: Gear) {
  spec was = old yacht
  claim succeeds
    == (not was.is_on_charter()
      and was.terms.inventory.get(id) is some(listed)
      and (gear.name == listed.name or is_name_free(was.terms, id, gear.name)))
  claim if fails { identical(yacht, was) }
  claim if succeeds {
    yacht.terms.inventory.get(id) == gear
      and yacht.terms.next_gear_id == was.terms.next_gear_id
      and touches_only(id, was, yacht)
  }

  claim if succeeds and was.terms.inventory.get(id) is some(listed) {
    if gear.quantity > listed.quantity and not is_short(was.log, id, listed.quantity) {
      identical(yacht.log, was.log + [put_aboard(today, id, gear, gear.quantity - listed.quantity)])
    } else {
      identical(yacht.log, was.log)
    }
  }

  // No edit makes up a shortage, even in part.
  claim if was.terms.inventory.get(id) is some(listed)
      and fewest_on_record(was.log, id) is some(aboard)
      and aboard < listed.quantity {
    fewest_on_record(yacht.log, id) == aboard
  }

  carried = yacht.terms.inventory.get(id)?.quantity else fail Refusal.unknown_gear
  was_short = is_short(yacht.log, id, carried)
  var terms = copy yacht.terms
  terms.inventory[id] = gear
  yacht.set_terms(terms)
  if not was_short and Quantity.of(gear.quantity - carried) is some(more) {
    yacht.restock(today, id, more)
    proof restock_adds_to_record(was.log, yacht.log)
  }
}

// Whether the log shows fewer than she carries, or than she carried when it was last inspected.
fn is_short(log: [Entry], id: GearId, carried: Quantity) -> Bool {
  claim result
    == (fewest_on_record(log, id) is some(aboard)
      and (aboard < carried or any at in 0..log.size {
        log[at].listing(id) is some(listed)
          and aboard < listed.quantity
          and every later in at + 1..log.size { log[later].listing(id) is none }
      }))

  aboard = fewest_on_record(log, id) else return false
  if aboard < carried { return true }
  for entry in reverse log {
    if entry.listing(id) is some(listed) { return aboard < listed.quantity }
  }

  false
}

pub fn remove_gear(edit yacht: Yacht, id: GearId) {
  spec was = old yacht
  claim fails == was.is_on_charter()
  claim if fails { identical(yacht, was) } else { not yacht.terms.inventory.has(id) }
  claim touches_only(id, was, yacht) and identical(yacht.log, was.log)
  claim yacht.terms.next_gear_id == was.terms.next_gear_id

  var terms = copy yacht.terms
  terms.inventory.retain((other, _) => other != id)
  yacht.set_terms(terms)
}

pub fn set_part_price(edit yacht: Yacht, part: Part, price: Price) {
  spec was = old yacht
  claim fails == was.is_on_charter()
  claim if fails { identical(yacht, was) } else { yacht.terms.price_of(part) == price }
  claim every other: Part {
    other == part or yacht.terms.price_of(other) == was.terms.price_of(other)
  }

  claim identical(yacht.terms, Terms { ..was.terms, part_prices: yacht.terms.part_prices })
  claim is_otherwise_same(was, yacht) and identical(yacht.log, was.log)

  var terms = copy yacht.terms
  terms.part_prices[part] = price
  yacht.set_terms(terms)
}
