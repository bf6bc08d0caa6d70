// What makes a saved yacht hang together. Yacht claims all of this, so it's proved of whatever the
// page does, and checked whenever she's read from storage or from a backup.
//
// A yacht that fails here can't be read, so ask only for what every release has kept to.
import ./finding { Subject, highest_cost }
import ./gear { Locker }
import ./log { Entry, Inspection, worst_on_record }
import ./statement { Line, Statement }

part proofs/integrity

// The log and the statements tell one story. Each departure but the last is followed at once by its
// return, and each return has the next statement, which that pair of inspections bears out.
pub fn is_accounted_for(log: [Entry], statements: [Statement]) -> Bool {
  numbers = log.filter_map(entry => entry.statement())
  numbers.size == statements.size
    and (every at, number in numbers { number == at })
    and (every at in 1..log.size {
      log[at - 1].is_departure() == (log[at].statement() is not none)
    })
    and every at, entry in log {
      match entry.statement() {
        some(number) =>
          number < statements.size and is_borne_out(statements[number], log[..at], entry)
        none => true
      }
    }
}

// `earlier` is the log up to the departure, which is its last entry.
fn is_borne_out(statement: Statement, earlier: [Entry], returned: Entry) -> Bool {
  left = earlier.last() else return false
  (:inspection(departure), :inspection(back)) = (left.event, returned.event) else return false
  lines = statement.lines
  statement.left_on == left.day
    and statement.returned_on == returned.day
    and statement.skipper == departure.signers.skipper
    and lines.all(line => {
      not line.finding.verdict.is_chargeable
        or line.is_found_later()
        or shows_loss(earlier, departure, back, line.finding.subject)
    })
    and statement.holds.all(hold => could_show_loss(departure, back, hold.subject))
}

// Nothing is charged, held or claimed twice, no sum is impossible, and each claim has its own hold.
pub fn is_in_order(statement: Statement) -> Bool {
  (lines, holds) = (statement.lines, statement.holds)
  (every later in 0..lines.size {
    every at in 0..later {
      lines[at].finding.subject != lines[later].finding.subject
        or lines[at].is_found_later() != lines[later].is_found_later()
    }
  })
    and (every later in 0..holds.size {
      every at in 0..later { holds[at].subject != holds[later].subject }
    })
    and holds.all(hold => 0 < hold.amount <= highest_cost)
    and lines.all(line => is_objection_in_bounds(line))
    and lines.all(line => {
      not line.is_found_later()
        or (line.objection is not none and holds.any(hold => {
          not hold.is_open and hold.subject == line.finding.subject and line.hold == hold.amount
        }))
    })
}

fn is_objection_in_bounds(line: Line) -> Bool {
  objection = line.objection else return true
  line.claimed() > 0
    and (objection.agreed else 0) <= line.claimed()
    and (objection.agreed is not none or line.lowered_to is none)
}

// Amounts can't be checked, since the log doesn't keep each week's prices. Nor is gear set against
// older shortages, since the first release could overlook one after the gear had been edited.
fn shows_loss(earlier: [Entry], departure: Inspection, back: Inspection, subject: Subject) -> Bool {
  (before, after) = (departure.survey, back.survey)
  match subject {
    :part(part) => before.grade(part) is not none
      and after.grade(part) is some(now)
      and now.is_damage()
      and now.is_worse_than(worst_on_record(earlier, part))
    :gear(id) => back.inventory.get(id) is some(gear)
      and after.has_searched_for(gear)
      and after.count_aboard(id) < before.count_aboard(id)
    :fuel => before.gauge() is some(then) and after.gauge() is some(now) and now < then
  }
}

// The departure saw it, and the return left it open.
fn could_show_loss(departure: Inspection, back: Inspection, subject: Subject) -> Bool {
  (before, after) = (departure.survey, back.survey)
  match subject {
    :part(part) => before.grade(part) is not none and after.grade(part) is none
    :gear(id) => after.count_aboard(id) < before.count_aboard(id)
      and not Locker.all.all(locker => after.has_opened(locker))
    :fuel => before.gauge() is not none and after.gauge() is none
  }
}
