// Judges everything aboard, and turns the findings into a statement's lines.
import ./comparison { Comparison }
import ./damage { damage_due, is_crews_damage, judge_part }
import ./finding { Finding, Subject }
import ./gear { Locker }
import ./losses { can_have_lost, fuel_due, gear_due, is_fuel_owed, judge_fuel, judge_gear }
import ./parts { Part }
import ./reasons
import ./statement { Line, Objection }

pub spec fn is_crews_doing(comparison: Comparison, subject: Subject) -> Bool {
  match subject {
    :part(part) => is_crews_damage(comparison, part)
    :gear(id) =>
      comparison.terms.inventory.get(id) is some(gear) and can_have_lost(comparison, id, gear, 1)
    :fuel => is_fuel_owed(comparison)
  }
}

// A part or the fuel that hasn't been seen, or gear with pieces unseen while a locker could hide
// them.
pub spec fn is_undecided(comparison: Comparison, subject: Subject) -> Bool {
  opaque

  match subject {
    :part(part) => comparison.back.grade(part) is none
    :gear(id) => comparison.terms.inventory.get(id) is some(gear)
      and comparison.back.count_aboard(id) < comparison.count_owed(id, gear)
      and any locker: Locker { comparison.could_hide(locker, id, gear) }
    :fuel => comparison.back.gauge() is none
  }
}

// In cents.
pub spec fn amount_due(comparison: Comparison, subject: Subject) -> Int {
  match subject {
    :part(part) => damage_due(comparison, part)
    :gear(id) => if comparison.terms.inventory.get(id) is some(gear) {
      gear_due(comparison, id, gear)
    } else {
      0
    }
    :fuel => fuel_due(comparison)
  }
}

// The lines ask for all that's due, to the cent and once each, and for nothing else. A charge is in
// dispute just if the skipper has objected to it, and then it has their words.
pub spec fn are_fair(
  lines: [Line],
  comparison: Comparison,
  objections: Map<Subject, Text>,
) -> Bool {
  (every line in lines {
    subject = line.finding.subject
    line.finding.amount().units == amount_due(comparison, subject)
      and line.finding.verdict.is_chargeable == is_crews_doing(comparison, subject)
      and line.lowered_to is none
      and not line.is_found_later()
      and if line.finding.amount() > 0 and objections.get(subject) is some(text) {
        line.objection == Objection { text, agreed: none }
      } else {
        line.objection is none
      }
  })
    and (every subject: Subject {
      if is_crews_doing(comparison, subject) {
        any line in lines { line.finding.subject == subject }
      }
    })
    and every later in 0..lines.size {
      every earlier in 0..later {
        lines[earlier].finding.subject != lines[later].finding.subject
      }
    }
}

// All that a return is judged on, in a statement's order.
pub fn subjects(comparison: Comparison) -> List<Subject> {
  claim every subject: Subject {
    result.has(subject) == (if subject is :gear(id) { comparison.terms.inventory.has(id) })
  }

  claim every later in 0..result.size {
    every earlier in 0..later { result[earlier] != result[later] }
  }

  Part.all.map(part => Subject.part(part))
    + comparison.terms.inventory.map((id, _) => Subject.gear(id))
    + [Subject.fuel]
}

// Gear that isn't on the inventory has no finding.
pub fn judge(comparison: Comparison, subject: Subject) -> Finding? {
  claim (result is none) == (subject is :gear(id) and not comparison.terms.inventory.has(id))
  claim if result is some(finding) {
    finding.subject == subject
      and finding.amount().units == amount_due(comparison, subject)
      and finding.verdict.is_chargeable == is_crews_doing(comparison, subject)
      and (finding.verdict == :not_examined) == is_undecided(comparison, subject)
  }

  match subject {
    :part(part) => judge_part(comparison, part)
    :gear(id) => judge_gear(comparison, id, try comparison.terms.inventory.get(id))
    :fuel => judge_fuel(comparison)
  }
}

// One finding for each part, each line of the inventory and the fuel.
pub fn assess(comparison: Comparison) -> List<Finding> {
  claim result.size == Part.all.size + comparison.terms.inventory.size + 1
  claim every finding in result {
    finding.verdict.is_chargeable == is_crews_doing(comparison, finding.subject)
  }

  claim every finding in result {
    finding.amount().units == amount_due(comparison, finding.subject)
  }

  claim every subject: Subject {
    if is_crews_doing(comparison, subject) {
      any finding in result { finding.subject == subject }
    }
  }

  // Nothing is charged twice.
  claim every later in 0..result.size {
    every earlier in 0..later { result[earlier].subject != result[later].subject }
  }

  subjects(comparison).filter_map(subject => judge(comparison, subject))
}

// Whatever her log and her prices are, a crew that changes nothing pays nothing.
pub proof fn as_she_left_is_free(comparison: Comparison) {
  claim if identical(comparison.back, comparison.departure) {
    every finding in assess(comparison) { finding.amount() == 0 }
  }
}

// A statement leaves out what's in order. An objection counts only while there's a charge for it to
// be about.
pub fn lines_for(comparison: Comparison, objections: Map<Subject, Text>) -> List<Line> {
  claim are_fair(result, comparison, objections)
  claim result.map(line => line.finding)
    == assess(comparison).filter(it => it.verdict != :unchanged)
  claim every line in result {
    if line.finding.amount() > 0 {
      is_crews_doing(comparison, line.finding.subject)
        and line.is_disputed() == objections.has(line.finding.subject)
    }
  }

  findings = assess(comparison).filter(finding => finding.verdict != :unchanged)
  lines = findings.map(finding => line_for(comparison, finding, objections.get(finding.subject)))

  // Going by way of the findings keeps this proof quick.
  prove every later in 0..findings.size {
    every earlier in 0..later { findings[earlier].subject != findings[later].subject }
  }

  prove every at in 0..lines.size { lines[at].finding == findings[at] }
  prove every later in 0..lines.size {
    every earlier in 0..later {
      lines[earlier].finding.subject != lines[later].finding.subject
    }
  }

  lines
}

fn line_for(comparison: Comparison, finding: Finding, objected: Text?) -> Line {
  Line {
    finding,
    title: reasons.title(comparison, finding.subject),
    reason: reasons.reason(comparison, finding),
    objection: if finding.amount() > 0 and objected is some(text) {
      Objection { text }
    } else {
      none
    },
  }
}
