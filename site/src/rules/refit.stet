// Changes to a yacht's inventory and prices. Each fails while she's on charter.
import time
import ./gear { Gear, GearId, Quantity }
import ./log { Entry, fewest_on_record }
import ./money { Price }
import ./parts { Part }
import ./yacht { Refusal, Yacht }

// New gear is logged as a restock, since the earlier inspections all counted none of it.
pub fn add_gear(edit yacht: Yacht, today: time.Date, gear: Gear) {
  var terms = copy yacht.terms
  id = terms.add_gear(gear)
  yacht.set_terms(terms)
  yacht.restock(today, id, gear.quantity)
}

// For the same reason, so is a rise in the number that she carries. But while that gear is short,
// only a restock that's logged by hand adds to its record. Otherwise a number that was mistyped and
// then put back would wipe out the shortage.
pub fn change_gear(edit yacht: Yacht, today: time.Date, id: GearId, gear: Gear) {
  carried = yacht.terms.inventory.get(id)?.quantity else fail Refusal.unknown_gear
  was_short = is_short(yacht.log, id, carried)
  var terms = copy yacht.terms
  terms.inventory[id] = gear
  yacht.set_terms(terms)
  if not was_short and Quantity.of(gear.quantity - carried) is some(more) {
    yacht.restock(today, id, more)
  }
}

// Whether the log shows fewer than she carries, or than she was listed with at her last inspection.
fn is_short(log: [Entry], id: GearId, carried: Quantity) -> Bool {
  aboard = fewest_on_record(log, id) else return false
  if aboard < carried { return true }
  for entry in reverse log {
    if entry.event is :inspection(last) {
      return last.inventory.get(id) is some(listed) and aboard < listed.quantity
    }
  }

  false
}

pub fn remove_gear(edit yacht: Yacht, id: GearId) {
  var terms = copy yacht.terms
  terms.inventory.retain((other, _) => other != id)
  yacht.set_terms(terms)
}

pub fn set_part_price(edit yacht: Yacht, part: Part, price: Price) {
  var terms = copy yacht.terms
  terms.part_prices[part] = price
  yacht.set_terms(terms)
}
