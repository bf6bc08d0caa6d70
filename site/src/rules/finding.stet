// What comes of comparing one thing at the return with how it was before.
import json { Json }
import ./gear { GearId }
import ./money { Amount, Percent, share_of }
import ./parts { Part }

pub type Subject = part(Part) | gear(GearId) | fuel

pub table Verdict        | label: Str                 | is_chargeable: Bool {
  new_damage             | "New damage"               | true
  worsened               | "Worsened"                 | true
  missing                | "Missing"                  | true
  fuel_short             | "Fuel short"               | true
  already_recorded       | "Already recorded"         | false
  unchecked_at_departure | "Not checked at departure" | false
  wear                   | "Ordinary wear"            | false
  moved                  | "Found elsewhere"          | false
  not_examined           | "Not examined"             | false
  unchanged              | "In order"                 | false
}

// The largest tank, run dry at the highest price that the forms take.
pub const highest_cost: Amount = 100_000_000_000

// `cost` is at the price of new, and `share` is how much of that is left after age.
pub type Finding {
  pub readonly subject: Subject,
  pub readonly verdict: Verdict,
  pub readonly cost: Amount,
  pub readonly share: Percent,
}
  claim @verdict.is_chargeable or @cost == 0
  claim @cost <= highest_cost

pub Finding is Json

pub fn Finding.free(subject: Subject, verdict: Verdict) -> Finding {
  Finding { subject, verdict, cost: 0, share: 100 }
}

pub fn Finding.priced(subject: Subject, verdict: Verdict, cost: Amount, share: Percent) -> Finding {
  proved require verdict.is_chargeable and cost <= highest_cost

  Finding { subject, verdict, cost, share }
}

// What the crew is asked to pay.
pub fn Finding.amount(self) -> Amount {
  claim never panics

  share_of(@cost, @share)
}
