// A yacht's loose equipment, and the lockers that it's kept in.
import time
import unicode
import ./money { Price, Years }

// Bulky gear only fits where it's roomy.
pub table Locker   | label: Str                 | is_roomy: Bool {
  on_deck          | "On deck"                  | true
  anchor_locker    | "Anchor locker"            | true
  port_locker      | "Port cockpit locker"      | true
  starboard_locker | "Starboard cockpit locker" | true
  chart_table      | "Chart table"              | false
  galley_drawers   | "Galley drawers"           | false
  cabins           | "Cabins and saloon"        | true
}

pub type GearId = Int
pub type Count = Int where 0 <= it <= 999, "Enter a whole number from 0 to 999."
pub type Quantity = Int where 1 <= it <= 999, "Enter a whole number from 1 to 999."

pub fn read_count(text: Str) -> Count? { Count.of(try unicode.trim(text).to_int()) }

// One line of the inventory. `price` is for one new piece.
pub data Gear {
  name: Text,
  quantity: Quantity,
  home: Locker,
  is_bulky: Bool,
  price: Price,
  bought: time.Date,
  life: Years,
}

pub fn Gear.fits_in(self, locker: Locker) -> Bool {
  // Anything can be anywhere, but for bulky gear in a drawer or the chart table that isn't its
  // home.
  claim result != (@is_bulky and locker is :chart_table | :galley_drawers and locker != @home)

  locker.is_roomy or not @is_bulky or locker == @home
}
