// What a base sets for each yacht: her particulars, her inventory and her prices.
import time
import ./gear { Gear, GearId }
import ./money { Price }
import ./parts { Part }

pub type Litres = Int where 1 <= it <= 100_000, "Enter a whole number from 1 to 100,000."

// `fuel_price` is for a litre, and `deposit` is what a new charter starts with.
pub data Terms {
  launched: time.Date,
  deposit: Price,
  tank: Litres,
  fuel_price: Price,
  inventory: Map<GearId, Gear> = Map(),
  part_prices: Map<Part, Price> = Map(),
}

pub fn Terms.price_of(self, part: Part) -> Price { @part_prices.get(part) else part.usual_price }
