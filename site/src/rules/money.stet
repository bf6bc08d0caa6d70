// Sums of money, and how age lowers what a thing is worth.
import time

pub type Euros = Decimal(2)
pub type Amount = Euros where it >= 0, "An amount can't be below zero."

// The upper limit only catches a slip of the finger, and keeps every total far from overflowing.
pub type Price = Euros where 0 <= it <= 1_000_000, "Enter an amount from 0 to 1,000,000."
pub type Years = Int where 1 <= it <= 50, "Enter from 1 to 50 years."
pub type Percent = Int where 0 <= it <= 100

// Anything that's still in service keeps this share of its value, however old it is.
pub const least_share = 20

// Something that's dated after `today` counts as new.
pub fn age_in_months(since: time.Date, today: time.Date) -> Size {
  claim if today < since { result == 0 } else { result == since.months_until(today) }

  max(0, since.months_until(today))
}

// The share of its price that a thing is still worth. That falls in a straight line over its life,
// and is rounded down, in the crew's favor.
pub fn share_left(months: Size, life: Years) -> Percent {
  claim result >= 20
  claim if months == 0 { result == 100 }
  claim if months >= life * 12 { result == 20 }

  // In between, it has lost 80 points times the part of its life that's gone, rounded up.
  claim if months <= life * 12 { 100 - result == (80 * months).ceil_div(life * 12) }

  life_in_months = life * 12
  months_left = max(0, life_in_months - months)
  least_share + (100 - least_share) * months_left / life_in_months
}

pub proof fn age_never_adds_value(younger: Size, older: Size, life: Years) {
  claim if younger <= older { share_left(older, life) <= share_left(younger, life) }
}

// A share of an amount, rounded down to the cent.
pub fn share_of(amount: Amount, share: Percent) -> Amount {
  claim result <= amount
  claim result.units == amount.units * share / 100

  Euros.units(amount.units * share / 100)
}
