// Each reason that the rules have for refusing a change, and what the person is then told.
import ./money { Amount }
import ./wording { euros }

pub type Refusal =
  // Where she is.
  | on_charter
  | in_port
  // Signing a departure or a handback.
  | sheet_unfinished
  | sheet_miscounted
  | shut_cabin
  | later_check_unsigned
  | signer_unnamed
  | sheet_changed
  | statement_changed
  // A return's review.
  | same_deposit
  | correction_unexplained
  | hold_of_zero
  | hold_over_limit
  // Her inventory, prices and repairs.
  | unknown_gear
  | same_name
  | dear_fuel
  | unknown_repair
  | already_taken_back
  | repair_stands
  | taking_back_unexplained
  // Following up a statement.
  | not_in_dispute
  | more_than_claimed(claimed: Amount)
  | unknown_charge
  | in_dispute
  | not_lower
  | lowering_unexplained
  | hold_ended
  | own_name_missing
  // Signing a later check.
  | later_check_too_late
  | later_check_empty
  | later_check_miscounted

pub table Refusal.message(self) -> Text {
  :on_charter                 => "She's on charter. That has to wait until her return is signed."
  :in_port                    => "She isn't on charter."
  :sheet_unfinished           => "Every check needs an answer before anyone signs."
  :sheet_miscounted           => "Every count has to be a whole number from 0 to 999 before anyone signs."
  :shut_cabin                 => "“Cabins and saloon” can't be signed as counted while one of them couldn't be opened."
  :later_check_unsigned       => "She can't be signed out until that later check is signed, or its answers are dropped."
  :signer_unnamed             => "Both the checker and the skipper have to be named."
  :sheet_changed              => "The check has just changed. Read it again before signing."
  :statement_changed          => "The statement has just changed. Read it again before signing."
  :same_deposit               => "That's what the deposit is already."
  :correction_unexplained     => "A correction needs a reason, and the name of whoever makes it."
  :hold_of_zero               => "A hold has to be above zero."
  :hold_over_limit            => "That's more than the worst finding would cost this crew."
  :unknown_gear               => "That's no longer on the inventory."
  :same_name                  => "She already has gear of that name. Raise its number, or give this a name that sets it apart."
  :dear_fuel                  => "A litre of fuel can't be above €10.00."
  :unknown_repair             => "That repair is no longer in her log."
  :already_taken_back         => "That repair has already been taken back."
  :repair_stands              => "She has been signed out since that repair, so it can't be taken back."
  :taking_back_unexplained    => "Taking a repair back needs a reason, and the name of whoever does it."
  :not_in_dispute             => "That charge is no longer in dispute."
  :more_than_claimed(claimed) => "That's more than the {euros(claimed)} that was claimed."
  :unknown_charge             => "That charge is no longer on the statement."
  :in_dispute                 => "A charge can't be lowered while it's in dispute."
  :not_lower                  => "Enter less than is charged now."
  :lowering_unexplained       => "Lowering a charge needs a reason, and the name of whoever does it."
  :hold_ended                 => "That hold has already ended."
  :own_name_missing           => "Enter your name."
  :later_check_too_late       => "It's too late for that check, so nothing has been recorded."
  :later_check_empty          => "Record at least one thing before signing."
  :later_check_miscounted     => "Every count has to be a whole number from 0 to 999 before you sign."
}
