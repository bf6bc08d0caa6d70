// Why signing a return and following it up keep a yacht accounted for.
part of integrity

import ../assessment { are_fair, is_crews_doing, is_undecided }
import ../comparison { Comparison }
import ../gear { GearId, Locker }
import ../holds { are_as_asked, could_be_crews }
import ../losses { can_have_lost }
import ../money { Amount }
import ../parts { Part }
import ../statement { are_kept }
import ../survey { Survey }

pub proof fn fair_is_borne_out(
  statement: Statement,
  comparison: Comparison,
  objections: Map<Subject, Text>,
  asked: Map<Subject, Amount>,
  returned: Entry,
) {
  require are_fair(statement.lines, comparison, objections)
  require are_as_asked(statement.holds, comparison, asked)
  require comparison.log.last() is some(left)
    and left.event is :inspection(signed)
    and signed.survey == comparison.departure
    and statement.left_on == left.day
    and statement.skipper == signed.signers.skipper
  require returned.event is :inspection(signed)
    and identical(signed.survey, comparison.back)
    and identical(signed.inventory, comparison.terms.inventory)
  require statement.returned_on == returned.day

  claim is_borne_out(statement, comparison.log, returned) and is_in_order(statement)

  log = comparison.log
  if log[log.size - 1].event is :inspection(departure) and returned.event is :inspection(back) {
    prove every locker: Locker {
      every id: GearId {
        departure.survey.count_in(locker, id) == comparison.departure.count_in(locker, id)
      }
    }

    prove every id: GearId {
      departure.survey.count_aboard(id) == comparison.departure.count_aboard(id)
    }

    prove every id, gear in back.inventory {
      if can_have_lost(comparison, id, gear, 1) {
        back.survey.has_searched_for(gear)
          and back.survey.count_aboard(id) < comparison.departure.count_aboard(id)
      }
    }

    prove every part: Part {
      if is_crews_doing(comparison, :part(part)) { shows_loss(log, departure, back, :part(part)) }
    }

    prove every subject: Subject {
      if is_crews_doing(comparison, subject) { shows_loss(log, departure, back, subject) }
    }

    prove statement.lines.all(it => is_objection_in_bounds(it))
    prove every hold in statement.holds {
      is_undecided(comparison, hold.subject) and could_be_crews(comparison, hold.subject)
    }

    prove every subject: Subject {
      if is_undecided(comparison, subject) and could_be_crews(comparison, subject) {
        could_show_loss(departure, back, subject)
      }
    }

    prove statement.holds.all(hold => could_show_loss(departure, back, hold.subject))
  }
}

pub proof fn return_keeps_account(
  log: [Entry],
  statements: [Statement],
  new_log: [Entry],
  new_statements: [Statement],
) {
  require is_accounted_for(log, statements)
  require log.size > 0 and log[log.size - 1].is_departure()
  require new_log.size == log.size + 1 and identical(new_log[..log.size], log)
  require new_statements.size == statements.size + 1
    and identical(new_statements[..statements.size], statements)
  require new_log[log.size].statement() == statements.size
  require is_borne_out(new_statements[statements.size], log, new_log[log.size])

  claim is_accounted_for(new_log, new_statements)
}

pub proof fn keeping_keeps_account(log: [Entry], before: [Statement], after: [Statement]) {
  require is_accounted_for(log, before) and after.size == before.size and are_kept(before, after)

  claim is_accounted_for(log, after)
}

pub proof fn last_return_has_last_statement(log: [Entry], statements: [Statement], at: Size) {
  require is_accounted_for(log, statements) and at < log.size and log[at].statement() is not none
  require every entry in log[at + 1..] { entry.statement() is none }

  claim log[at].statement() == statements.size - 1

  prove log[at + 1..].filter_map(entry => entry.statement()).size == 0
  prove log.filter_map(entry => entry.statement())
    == log[..at + 1].filter_map(entry => entry.statement())
  prove log[..at + 1].filter_map(entry => entry.statement()).last() == log[at].statement()
}
