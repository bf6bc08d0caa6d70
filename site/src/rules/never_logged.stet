// The harm that taking a repair back is there to prevent: a later crew paying for the mistake.
//
// `marked` is any return whose log has a repair that was taken back, and `unlogged` is the same
// return, had that repair never been logged.
import time
import ./assessment { judge }
import ./comparison { Comparison }
import ./finding { Subject }
import ./gear { GearId }
import ./holds { hold_limit }
import ./log { Entry, fewest_on_record, fitted_on, later_checks, restocked_after, worst_on_record }
import ./losses { judge_gear }
import ./parts { Part }

spec fn is_left_out(marked: [Entry], unlogged: [Entry], at: Size) -> Bool {
  at < marked.size
    and marked[at].event is :taken_back(_)
    and identical(unlogged, marked[..at] + marked[at + 1..])
}

// Neither a charge nor the limit of a hold differs by a cent.
pub proof fn taken_back_costs_nothing(
  marked: Comparison,
  unlogged: Comparison,
  at: Size,
  subject: Subject,
) {
  require is_left_out(marked.log, unlogged.log, at)
  require identical(unlogged, Comparison { ..marked, log: unlogged.log })

  claim judge(marked, subject)?.amount() == judge(unlogged, subject)?.amount()
  claim hold_limit(marked, subject) == hold_limit(unlogged, subject)

  match subject {
    :part(part) => part_is_as_it_was(marked.log, unlogged.log, at, part, marked.terms.launched)
    :gear(id) => if marked.terms.inventory.get(id) is some(gear) {
      gear_is_as_it_was(marked.log, unlogged.log, at, id)
      prove marked.count_owed(id, gear) == unlogged.count_owed(id, gear)
      prove judge_gear(marked, id, gear).amount() == judge_gear(unlogged, id, gear).amount()
    }
    :fuel => {}
  }
}

proof fn part_is_as_it_was(
  marked: [Entry],
  unlogged: [Entry],
  at: Size,
  part: Part,
  launched: time.Date,
) {
  require is_left_out(marked, unlogged, at)

  claim worst_on_record(marked, part) == worst_on_record(unlogged, part)
  claim fitted_on(marked, part, launched) == fitted_on(unlogged, part, launched)
}

proof fn gear_is_as_it_was(marked: [Entry], unlogged: [Entry], at: Size, id: GearId) {
  require is_left_out(marked, unlogged, at)

  claim fewest_on_record(marked, id) == fewest_on_record(unlogged, id)

  // Each other entry has the same later checks, and the same restocks after it.
  prove identical(later_checks(marked), later_checks(marked[..at]) + later_checks(marked[at + 1..]))
  prove every it in 0..at {
    identical(marked[it], unlogged[it])
      and restocked_after(marked, it, id) == restocked_after(unlogged, it, id)
  }

  prove every it in at + 1..marked.size {
    identical(marked[it], unlogged[it - 1])
      and restocked_after(marked, it, id) == restocked_after(unlogged, it - 1, id)
  }
}
