// What's done about a statement after it has been signed.
import time
import ./money { Amount }

pub data Lowering { title: Text, from: Amount, to: Amount, reason: Text, lowered_by: Text }

pub type Cause = time | departure | repair | by_hand(name: Text)

// `amount` is the whole of the hold.
pub data Release { title: Text, amount: Amount, cause: Cause }

pub type Act = lowering(Lowering) | release(Release)

// `refunded` is what it added to the refund. That's less than was given up, if some of that was
// beyond the deposit.
pub data FollowUp { day: time.Date, act: Act, refunded: Amount }

pub table Denial | message: Str {
  no_such_charge | "That charge is no longer on the statement."
  in_dispute     | "A charge can't be lowered while it's in dispute."
  not_lower      | "Enter less than is charged now."
  unexplained    | "Lowering a charge needs a reason, and the name of whoever does it."
  not_held       | "That hold has already ended."
  unnamed        | "Enter your name."
}
