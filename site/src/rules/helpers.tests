// Short ways to build surveys, logs and yachts, for the rules' tests. sample.stet has the steps
// that sign a yacht out and back.
import time
import ./comparison { Comparison }
import ./gear { Count, Gear, Locker, Quantity }
import ./log { Entry, Inspection, Repair, Restock, Signers }
import ./parts { Grade, Part }
import ./survey { Eighths, Survey }
import ./terms { Terms }
import ./yacht { Yacht }

pub fn day(text: Str) -> time.Date { time.Date.parse(text) else panic("that isn't a date") }

// On the day that the tests' crews leave, this gear is halfway through its life, and so worth 60%.
pub fn fenders() -> Gear {
  Gear {
    name: "Fenders",
    quantity: 6,
    home: :on_deck,
    is_bulky: true,
    price: 50,
    bought: day("2024-06-06"),
    life: 4,
  }
}

pub const fender_id = 1

pub fn keel_graded(grade: Grade) -> Survey {
  var survey = Survey {}
  survey.parts[:keel] = :seen(grade)
  survey
}

// Every locker is opened but those that are `shut`.
pub fn fenders_in(places: [(Locker, Count)], shut: [Locker] = []) -> Survey {
  var survey = Survey {}
  for locker in Locker.all { survey.lockers[locker] = :seen(Map()) }
  for (locker, count) in places {
    survey.lockers[locker] = :seen(Map.of([count], it => (fender_id, it)))
  }

  for locker in shut { survey.lockers[locker] = :skipped(:jammed) }
  survey
}

pub fn signers() -> Signers { Signers { checker: "Eleni", skipper: "Jo" } }

pub fn signed(survey: Survey) -> Entry {
  inspection = Inspection {
    occasion: :departure,
    survey,
    inventory: example_terms().inventory,
    signers: signers(),
  }

  Entry { day: day("2026-05-30"), event: :inspection(inspection) }
}

pub fn repaired(part: Part, is_renewal: Bool = false) -> Entry {
  Entry { day: day("2026-05-30"), event: :repair(Repair { part, is_renewal, note: "" }) }
}

pub fn restocked(count: Quantity) -> Entry {
  Entry {
    day: day("2026-05-30"),
    event: :restock(Restock { id: fender_id, name: "Fenders", count }),
  }
}

// On the day that she leaves, the yacht is six years old, and so her keel is worth 84%.
pub fn example_terms() -> Terms {
  var terms = Terms { launched: day("2020-06-06"), deposit: 2000, tank: 150, fuel_price: 1.95 }
  terms.add_gear(fenders())
  terms
}

pub fn compared(departure: Survey, back: Survey, earlier: List<Entry> = []) -> Comparison {
  log = earlier + [signed(departure)]
  Comparison { terms: example_terms(), log, left_on: day("2026-06-06"), departure, back }
}

pub fn new_yacht() -> Yacht { Yacht("Thalassa", "Oceanis 40", example_terms()) }

// Fills in her sheet. Every locker is opened, and no part is examined but the keel.
pub fn inspect(edit yacht: Yacht, keel: Grade = :sound, fenders: Count = 6, fuel: Eighths? = none) {
  yacht.sheet = fenders_in([(:on_deck, fenders)])
  yacht.sheet.parts[:keel] = :seen(keel)
  yacht.sheet.fuel = fuel.map(eighths => :seen(eighths))
  yacht.sheet.skip_the_rest()
}

// Signs a later check of her last return, as its form shows it today.
pub fn sign_later_check(edit yacht: Yacht, today: time.Date) {
  position = yacht.statements.size - 1
  yacht.sign_later_check(today, position, yacht.signable_later_sheet(position, today), "Nikos")
}
