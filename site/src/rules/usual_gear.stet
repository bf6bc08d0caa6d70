// The inventory that a yacht starts with. The base can change all of it.
import time
import ./gear { Gear, Locker, Quantity }
import ./money { Price, Years }
import ./terms { Terms }

pub table UsualGear | label: Str | quantity: Quantity | home: Locker | is_bulky: Bool | price: Price
    | life: Years {
  fenders       | "Fenders"           | 6 | :on_deck          | true  | 55   | 5
  boathook      | "Boathook"          | 1 | :on_deck          | true  | 40   | 5
  dinghy        | "Dinghy"            | 1 | :on_deck          | true  | 1100 | 7
  outboard      | "Outboard motor"    | 1 | :on_deck          | true  | 950  | 8
  kedge         | "Kedge anchor"      | 1 | :anchor_locker    | true  | 240  | 15
  shore_line    | "Long shore line"   | 1 | :anchor_locker    | true  | 120  | 5
  mooring_lines | "Mooring lines"     | 4 | :port_locker      | true  | 45   | 4
  shore_cable   | "Shore power cable" | 1 | :port_locker      | true  | 85   | 6
  winch_handles | "Winch handles"     | 2 | :starboard_locker | false | 90   | 10
  snorkels      | "Snorkel sets"      | 4 | :starboard_locker | true  | 30   | 3
  binoculars    | "Binoculars"        | 1 | :chart_table      | false | 160  | 10
  radio         | "Handheld radio"    | 1 | :chart_table      | false | 180  | 6
  glasses       | "Wine glasses"      | 8 | :galley_drawers   | false | 4    | 3
  coffee_pot    | "Briki coffee pot"  | 1 | :galley_drawers   | false | 18   | 6
  lifejackets   | "Lifejackets"       | 8 | :cabins           | true  | 75   | 10
  towels        | "Towels"            | 8 | :cabins           | true  | 12   | 3
}

pub fn add_usual_gear(edit terms: Terms, bought: time.Date) {
  for usual in UsualGear.all {
    terms.add_gear(Gear {
      name: usual.label,
      quantity: usual.quantity,
      home: usual.home,
      is_bulky: usual.is_bulky,
      price: usual.price,
      bought,
      life: usual.life,
    })
  }
}
