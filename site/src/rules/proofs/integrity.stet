// Why signing a return and settling a dispute keep a yacht accounted for.
part of integrity

import ../assessment { are_fair, is_crews_doing }
import ../comparison { Comparison }
import ../gear { GearId, Locker }
import ../losses { can_have_lost }
import ../money { Amount }
import ../parts { Part }
import ../survey { Survey }

pub proof fn fair_is_borne_out(
  statement: Statement,
  comparison: Comparison,
  objections: Map<Subject, Text>,
  returned: Entry,
) {
  require are_fair(statement.lines, comparison, objections)
  require comparison.log.last() is some(left)
    and left.event is :inspection(signed)
    and signed.survey == comparison.departure
    and statement.left_on == left.day
    and statement.skipper == signed.signers.skipper
  require returned.event is :inspection(signed)
    and identical(signed.survey, comparison.back)
    and identical(signed.inventory, comparison.terms.inventory)
  require statement.returned_on == returned.day

  claim is_borne_out(statement, comparison.log, returned)

  log = comparison.log
  if log[log.size - 1].event is :inspection(departure) and returned.event is :inspection(back) {
    prove every locker: Locker {
      every id: GearId {
        departure.survey.count_in(locker, id) == comparison.departure.count_in(locker, id)
      }
    }

    prove every id: GearId {
      departure.survey.count_aboard(id) == comparison.departure.count_aboard(id)
    } by {
      equal_surveys_count_alike(departure.survey, comparison.departure, id)
    }

    prove every id, gear in back.inventory {
      if can_have_lost(comparison, id, gear, 1) {
        back.survey.has_searched_for(gear)
          and back.survey.count_aboard(id) < comparison.departure.count_aboard(id)
      }
    }

    prove every part: Part {
      if is_crews_doing(comparison, :part(part)) { shows_loss(log, departure, back, :part(part)) }
    }

    prove every id: GearId {
      if is_crews_doing(comparison, :gear(id)) { shows_loss(log, departure, back, :gear(id)) }
    }

    prove every subject: Subject {
      if is_crews_doing(comparison, subject) { shows_loss(log, departure, back, subject) }
    }

    prove statement.lines.all(it => is_objection_in_bounds(it))
  }
}

proof fn equal_surveys_count_alike(a: Survey, b: Survey, id: GearId) {
  require a == b

  claim a.count_aboard(id) == b.count_aboard(id)

  prove every locker: Locker { a.count_in(locker, id) == b.count_in(locker, id) }
}

pub proof fn return_keeps_account(
  log: [Entry],
  statements: [Statement],
  new_log: [Entry],
  new_statements: [Statement],
) {
  require is_accounted_for(log, statements)
  require log.size > 0 and log[log.size - 1].is_departure()
  require new_log.size == log.size + 1 and identical(new_log[..log.size], log)
  require new_statements.size == statements.size + 1
    and identical(new_statements[..statements.size], statements)
  require new_log[log.size].statement() == statements.size
  require is_borne_out(new_statements[statements.size], log, new_log[log.size])

  claim is_accounted_for(new_log, new_statements)
}

pub proof fn agreement_keeps_account(
  log: [Entry],
  before: [Statement],
  after: [Statement],
  statement: Size,
  line: Size,
  agreed: Amount,
) {
  require is_accounted_for(log, before) and statement < before.size and after.size == before.size
  require before[statement].can_agree(line, agreed)
  require after[statement].is_agreement_on(before[statement], line, agreed)
  require every at in 0..before.size { at == statement or identical(after[at], before[at]) }

  claim is_accounted_for(log, after)

  (was, now) = (before[statement], after[statement])
  prove every at in 0..was.lines.size { now.lines[at].finding == was.lines[at].finding }
  prove if was.lines.all(it => is_objection_in_bounds(it)) {
    now.lines.all(it => is_objection_in_bounds(it))
  }

  prove every at, entry in log {
    if is_borne_out(was, log[..at], entry) { is_borne_out(now, log[..at], entry) }
  }
}
