// Putting right a deposit that was mistyped at departure.
import time
import ./money { Price }

pub data Correction { day: time.Date, from: Price, to: Price, reason: Text, corrected_by: Text }

// Each correction starts where the one before it ended, and the last one ends at the deposit.
pub fn lead_to(corrections: [Correction], deposit: Price) -> Bool {
  (corrections.last()?.to else deposit) == deposit
    and every at in 1..corrections.size { corrections[at].from == corrections[at - 1].to }
}
