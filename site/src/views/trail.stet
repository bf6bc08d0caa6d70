// What the log says about one part, oldest first.
import ../rules/log { Entry }
import ../rules/parts { Part }
import ../rules/wording { full_date }

data Mention { day: Text, occasion: Text, words: Text, note: Text }

pub view Trail(log: [Entry], part: Part) {
  live mentions = changes(log, part)

  if not @mentions.is_empty() {
    <ol class="trail" aria-label="History of {part.label}">
      for at, mention in @mentions key at {
        <li>
          <span class="muted">"{mention.day}, {mention.occasion}: "</span>
          <strong>{mention.words}</strong>
          if not mention.note.is_blank() { " “{mention.note.trim()}”" }
        </li>
      }
    </ol>
  }
}

// An entry that only repeats the one before it is left out, unless it's the latest.
fn changes(log: [Entry], part: Part) -> List<Mention> {
  all = log.filter_map(entry => mention_in(entry, part))
  var kept = List<Mention>()
  for at, mention in all {
    is_repeat = at > 0 and all[at - 1].words == mention.words and mention.note.is_blank()
    if not is_repeat or at == all.size - 1 { kept.push(mention) }
  }

  kept
}

fn mention_in(entry: Entry, part: Part) -> Mention? {
  day = full_date(entry.day)
  match entry.event {
    :inspection(signed) => Mention {
      day,
      occasion: if signed.occasion == :departure { "departure" } else { "return" },
      words: signed.survey.grade(part)?.label else "Not examined",
      note: signed.survey.notes.get(part) else "",
    }
    :later_check(check) => Mention {
      day,
      occasion: "later check",
      words: (try check.found.grade(part)).label,
      note: check.found.notes.get(part) else "",
    }
    :repair(repair) if repair.part == part => Mention {
      day,
      occasion: "in port",
      words: if repair.is_renewal { "Renewed" } else { "Repaired" },
      note: repair.note,
    }
    else => none
  }
}
