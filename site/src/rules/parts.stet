// The places on a yacht that are examined for damage, and the scale that they're graded on.
import ./money { Percent, Price, Years }

pub table Area | label: Str {
  rig          | "Rig and underwater"
  deck         | "Hull and deck"
  below        | "Below deck"
}

// These are in the order that a checker walks round. `usual_price` is for putting right severe
// damage, unless the base has set its own.
pub table Part      | label: Str             | area: Area | usual_price: Price | life: Years {
  mainsail          | "Mainsail"             | :rig       | 2400               | 8
  genoa             | "Genoa"                | :rig       | 2000               | 8
  mast              | "Mast and boom"        | :rig       | 3000               | 25
  keel              | "Keel"                 | :rig       | 4000               | 30
  rudder            | "Rudder and propeller" | :rig       | 2600               | 20
  bow               | "Bow and anchor"       | :deck      | 1200               | 20
  port_bow          | "Port bow"             | :deck      | 1600               | 20
  port_quarter      | "Port quarter"         | :deck      | 1600               | 20
  transom           | "Transom"              | :deck      | 1400               | 20
  starboard_quarter | "Starboard quarter"    | :deck      | 1600               | 20
  starboard_bow     | "Starboard bow"        | :deck      | 1600               | 20
  coachroof         | "Deck and hatches"     | :deck      | 1000               | 15
  cockpit           | "Cockpit"              | :deck      | 900                | 15
  fore_cabin        | "Fore cabin"           | :below     | 700                | 10
  saloon            | "Saloon"               | :below     | 900                | 10
  galley            | "Galley"               | :below     | 800                | 12
  heads             | "Heads"                | :below     | 500                | 8
  aft_cabins        | "Aft cabins"           | :below     | 700                | 10
  engine            | "Engine"               | :below     | 3500               | 20
}

// `share` is how much of a part's price it costs to put that grade right.
pub table Grade | label: Str | share: Percent | meaning: Str {
  sound         | "Sound"    | 0              | "Nothing to note"
  wear          | "Wear"     | 0              | "Scuffs, fading or chafe from ordinary use"
  light         | "Light"    | 15             | "Damage to the surface only"
  moderate      | "Moderate" | 40             | "Damage that needs a repair, though it still works"
  severe        | "Severe"   | 100            | "Broken, or unfit to use"
}

// The rules compare grades by their order here.
claim Grade.all == [:sound, :wear, :light, :moderate, :severe]
claim Grade.all.map(grade => grade.share) == [0, 0, 15, 40, 100]

claim every a: Grade {
  every b: Grade { a.is_worse_than(b) or a.share <= b.share }
}

pub fn Grade.is_worse_than(self, other: Grade) -> Bool {
  claim result == (self != other and (@share > other.share or other == :sound))

  Int(self) > Int(other)
}

pub fn Grade.is_damage(self) -> Bool { @is_worse_than(:wear) }

pub fn worse_of(a: Grade, b: Grade) -> Grade {
  if a.is_worse_than(b) { a } else { b }
}
