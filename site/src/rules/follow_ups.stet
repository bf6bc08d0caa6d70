// What's done about a statement after it has been signed.
import time
import ./money { Amount }

pub data Lowering { title: Text, from: Amount, to: Amount, reason: Text, lowered_by: Text }

pub type Act = lowering(Lowering)

// `refunded` is what it added to the refund. That's less than was given up, if some of that was
// beyond the deposit.
pub data FollowUp { day: time.Date, act: Act, refunded: Amount }

pub table Denial | message: Str {
  no_such_charge | "That charge is no longer on the statement."
  in_dispute     | "A charge can't be lowered while it's in dispute."
  not_lower      | "Enter less than is charged now."
  unexplained    | "Lowering a charge needs a reason, and the name of whoever does it."
}
