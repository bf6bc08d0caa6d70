// What a base sets for each yacht: her particulars, her inventory and her prices.
import time
import unicode
import ./gear { Gear, GearId }
import ./money { Euros, Price }
import ./parts { Part }

pub type Litres = Int where 1 <= it <= 100_000, "Enter a whole number from 1 to 100,000."

// An earlier release took any price for a litre, so a saved yacht's may be higher.
pub const highest_fuel_price: Price = 10

// A pump shows three decimals, and a browser can take its "1,689" for a whole number. So in any
// language, a point or a comma here comes before the cents.
pub fn read_fuel_price(typed: Str) -> Price? {
  claim if result is some(price) { price <= highest_fuel_price }

  text = unicode.trim(typed).replace(",", ".")
  (_, cents) = text.cut('.')
  if (cents else "").size > 2 or not text.bytes.all(it => it.is_digit() or it == '.') {
    return none
  }

  price = try Price.of(try Euros.read(text))
  if price > highest_fuel_price { none } else { price }
}

// `fuel_price` is for a litre, and `deposit` is what a new charter starts with. `taken_off` has
// each line of gear as it stood when it last left the inventory.
pub data Terms {
  launched: time.Date,
  deposit: Price,
  tank: Litres,
  fuel_price: Price,
  inventory: Map<GearId, Gear> = Map(),
  part_prices: Map<Part, Price> = Map(),
  next_gear_id: GearId = 1,
  taken_off: Map<GearId, Gear> = Map(),
}

pub fn Terms.price_of(self, part: Part) -> Price {
  claim result == if @part_prices.has(part) { @part_prices[part] } else { part.usual_price }

  @part_prices.get(part) else part.usual_price
}

// Otherwise new gear would take the place of some that's listed.
pub fn Terms.is_next_id_free(self) -> Bool { @inventory.all((id, _) => id < @next_gear_id) }

// Whether a line has been given a name that another has. A checker goes by the name, so gear that
// had only moved could be counted under the wrong line. A saved yacht may have such a pair already.
pub fn Terms.repeats_a_name(self, was: Terms) -> Bool {
  @inventory.any((id, gear) => {
    was.inventory.get(id)?.name != gear.name
      and @inventory.any(
        (other_id, other) => other_id != id and is_same_name(other.name, gear.name)
      )
  })
}

pub fn is_same_name(a: Str, b: Str) -> Bool { unicode.name_key(a) == unicode.name_key(b) }

// An id is never given to other gear, since the log may still have counts under it.
pub fn Terms.add_gear(edit self, gear: Gear) -> ignorable GearId {
  @inventory[@next_gear_id] = gear
  @next_gear_id += 1
  @next_gear_id - 1
}
