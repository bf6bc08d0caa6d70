// Changes to a yacht's inventory and prices. Each fails while she's on charter.
import time
import ./gear { Gear, GearId, Quantity }
import ./log { Entry, Restock, fewest_on_record, restock_adds_to_record }
import ./money { Price }
import ./parts { Part }
import ./refusal { Refusal }
import ./shortages { has_no_more, is_in_doubt, lack_of, line_to_bring_back }
import ./stock { is_short }
import ./terms { Terms, is_same_name }
import ./yacht { Yacht }

// A refit may touch her terms, her log and a half-done departure check, and nothing else.
spec fn is_otherwise_same(was: Yacht, now: Yacht) -> Bool {
  (now.name, now.model) == (was.name, was.model)
    and identical(now.charter, was.charter)
    and identical(now.statements, was.statements)
}

// Every other line of the inventory stays as it was.
spec fn touches_only(id: GearId, was: Yacht, now: Yacht) -> Bool {
  is_otherwise_same(was, now)
    and identical(now.terms, Terms {
      ..was.terms,
      inventory: now.terms.inventory,
      next_gear_id: now.terms.next_gear_id,
      taken_off: now.terms.taken_off,
    })
    and every other: GearId {
      other == id
        or (now.terms.inventory.get(other) == was.terms.inventory.get(other)
          and now.terms.taken_off.get(other) == was.terms.taken_off.get(other))
    }
}

spec fn put_aboard(day: time.Date, id: GearId, gear: Gear, count: Quantity) -> Entry {
  Entry { day, event: :restock(Restock { id, name: gear.name, count, carried: gear.quantity }) }
}

spec fn is_name_free(terms: Terms, id: GearId, name: Str) -> Bool {
  every other, gear in terms.inventory { other == id or not is_same_name(gear.name, name) }
}

// New gear is logged as put aboard. A line that was taken off while short or in doubt comes back
// under its own id, and so with its record, and nothing is logged.
pub fn add_gear(edit yacht: Yacht, today: time.Date, gear: Gear) {
  spec was = old yacht
  claim succeeds
    == (not was.is_on_charter() and is_name_free(was.terms, was.terms.next_gear_id, gear.name))
  claim if fails { identical(yacht, was) }
  claim if succeeds and line_to_bring_back(was, today, gear.name) is none {
    id = was.terms.next_gear_id
    not was.terms.inventory.has(id)
      and yacht.terms.inventory.get(id) == gear
      and yacht.terms.next_gear_id == id + 1
      and identical(yacht.log, was.log + [put_aboard(today, id, gear, gear.quantity)])
      and touches_only(id, was, yacht)
  }

  claim if succeeds and line_to_bring_back(was, today, gear.name)?.id is some(id) {
    yacht.terms.inventory.get(id) == gear
      and yacht.terms.next_gear_id == was.terms.next_gear_id
      and identical(yacht.log, was.log)
      and touches_only(id, was, yacht)
  }

  // The log's count of every other line stays as it was.
  claim every other: GearId {
    other == was.terms.next_gear_id
      or fewest_on_record(yacht.log, other) == fewest_on_record(was.log, other)
  }

  // Taking short gear off and adding it again makes up none of its shortage.
  claim every gone, line in was.terms.taken_off {
    if not was.terms.inventory.has(gone)
        and is_same_name(line.name, gear.name)
        and is_short(was.log, gone, line.quantity) {
      identical(yacht.log, was.log) and every id, _ in yacht.terms.inventory {
        was.terms.inventory.has(id) or has_no_more(was.log, id, gone)
      }
    }
  }

  var terms = copy yacht.terms
  if line_to_bring_back(yacht, today, gear.name)?.id is some(former) {
    terms.inventory[former] = gear
    yacht.set_terms(terms)

    // A half-done departure check may have counted its locker without it.
    yacht.sheet.answer_locker(gear.home, none)
    return
  }

  id = terms.add_gear(gear)
  yacht.set_terms(terms)
  yacht.restock(today, id, gear.quantity)
  proof restock_adds_to_record(was.log, yacht.log)
}

// A rise in the number that she carries is logged as put aboard too. But while that gear is short
// or in doubt, only a restock that's logged by hand adds to its record. Otherwise a number that was
// mistyped and then put back would wipe out the shortage.
pub fn change_gear(edit yacht: Yacht, today: time.Date, id: GearId, gear: Gear) {
  spec was = old yacht
  claim succeeds
    == (not was.is_on_charter()
      and was.terms.inventory.get(id) is some(listed)
      and (gear.name == listed.name or is_name_free(was.terms, id, gear.name)))
  claim if fails { identical(yacht, was) }
  claim if succeeds {
    yacht.terms.inventory.get(id) == gear
      and yacht.terms.next_gear_id == was.terms.next_gear_id
      and touches_only(id, was, yacht)
  }

  claim if succeeds and was.terms.inventory.get(id) is some(listed) {
    if gear.quantity > listed.quantity
        and not is_short(was.log, id, listed.quantity)
        and not is_in_doubt(was, today, id) {
      identical(yacht.log, was.log + [put_aboard(today, id, gear, gear.quantity - listed.quantity)])
    } else {
      identical(yacht.log, was.log)
    }
  }

  claim every other: GearId {
    other == id or fewest_on_record(yacht.log, other) == fewest_on_record(was.log, other)
  }

  // No edit makes up a shortage, even in part.
  claim if was.terms.inventory.get(id) is some(listed)
      and fewest_on_record(was.log, id) is some(aboard)
      and aboard < listed.quantity {
    fewest_on_record(yacht.log, id) == aboard
  }

  carried = yacht.terms.inventory.get(id)?.quantity else fail Refusal.unknown_gear
  lack = lack_of(yacht, today, id, carried)
  var terms = copy yacht.terms
  terms.inventory[id] = gear
  yacht.set_terms(terms)
  if lack is none and Quantity.of(gear.quantity - carried) is some(more) {
    yacht.restock(today, id, more)
    proof restock_adds_to_record(was.log, yacht.log)
  }
}

pub fn remove_gear(edit yacht: Yacht, id: GearId) {
  spec was = old yacht
  claim fails == was.is_on_charter()
  claim if fails { identical(yacht, was) } else { not yacht.terms.inventory.has(id) }
  claim touches_only(id, was, yacht) and identical(yacht.log, was.log)
  claim yacht.terms.next_gear_id == was.terms.next_gear_id
  claim if succeeds and was.terms.inventory.get(id) is some(gear) {
    yacht.terms.taken_off.get(id) == gear
  }

  var terms = copy yacht.terms
  if yacht.terms.inventory.get(id) is some(gear) { terms.taken_off[id] = gear }
  terms.inventory.retain((other, _) => other != id)
  yacht.set_terms(terms)
}

pub fn set_part_price(edit yacht: Yacht, part: Part, price: Price) {
  spec was = old yacht
  claim fails == was.is_on_charter()
  claim if fails { identical(yacht, was) } else { yacht.terms.price_of(part) == price }
  claim every other: Part {
    other == part or yacht.terms.price_of(other) == was.terms.price_of(other)
  }

  claim identical(yacht.terms, Terms { ..was.terms, part_prices: yacht.terms.part_prices })
  claim is_otherwise_same(was, yacht) and identical(yacht.log, was.log)

  var terms = copy yacht.terms
  terms.part_prices[part] = price
  yacht.set_terms(terms)
}
