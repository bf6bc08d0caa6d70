// What's done about a statement after it has been signed.
import time
import ./finding { Finding, Subject }
import ./money { Amount }

pub data Lowering { title: Text, from: Amount, to: Amount, reason: Text, lowered_by: Text }

pub type Cause = time | departure | repair | by_hand(name: Text)

// `amount` is the whole of the hold.
pub data Release { title: Text, amount: Amount, cause: Cause }

// What a later check decided about one thing. `hold` is what was still held for it, if anything,
// and whatever of that isn't `claimed` is released.
pub data Outcome { subject: Subject, title: Text, seen: Text, hold: Amount, claimed: Amount }
  where @claimed <= @hold

pub data Visit { checker: Text, examined: List<Text>, outcomes: List<Outcome> }

pub type Act = lowering(Lowering) | release(Release) | check(Visit)

// A finding that a later check has made. `seen` is it in a few words, and `reason` is for a claim.
pub data Decision { finding: Finding, title: Text, seen: Text, reason: Text }

// `refunded` is what it added to the refund. That's less than was given up, if some of that was
// beyond the deposit.
pub data FollowUp { day: time.Date, act: Act, refunded: Amount }
