// Changes to a yacht's inventory and prices. Each fails while she's on charter.
import time
import ./gear { Gear, GearId, Quantity }
import ./money { Price }
import ./parts { Part }
import ./yacht { Refusal, Yacht }

// New gear is logged as a restock, since the earlier inspections all counted none of it.
pub fn add_gear(edit yacht: Yacht, today: time.Date, gear: Gear) {
  var terms = copy yacht.terms
  id = terms.add_gear(gear)
  yacht.set_terms(terms)
  yacht.restock(today, id, gear.quantity)
}

// For the same reason, so is any rise in the number that she carries.
pub fn change_gear(edit yacht: Yacht, today: time.Date, id: GearId, gear: Gear) {
  carried = yacht.terms.inventory.get(id)?.quantity else fail Refusal.unknown_gear
  var terms = copy yacht.terms
  terms.inventory[id] = gear
  yacht.set_terms(terms)
  if Quantity.of(gear.quantity - carried) is some(more) { yacht.restock(today, id, more) }
}

pub fn remove_gear(edit yacht: Yacht, id: GearId) {
  var terms = copy yacht.terms
  terms.inventory.retain((other, _) => other != id)
  yacht.set_terms(terms)
}

pub fn set_part_price(edit yacht: Yacht, part: Part, price: Price) {
  var terms = copy yacht.terms
  terms.part_prices[part] = price
  yacht.set_terms(terms)
}
