// The color that each part gets on the drawing.
import ../rules/damage { judge_part }
import ../rules/finding { Verdict }
import ../rules/log { worst_on_record }
import ../rules/parts { Grade, Part }
import ../rules/yacht { Yacht }

pub table Tone | label: Str {
  waiting      | "To check"
  clear        | "In order"
  noted        | "Noted, no charge"
  charged      | "Chargeable"
  skipped      | "Not examined"
}

pub type Tones = Map<Part, Tone>

pub fn tone_of(verdict: Verdict) -> Tone {
  match verdict {
    :unchanged => :clear
    :not_examined => :skipped
    else => if verdict.is_chargeable { :charged } else { :noted }
  }
}

pub fn tone_of_grade(grade: Grade) -> Tone {
  if grade.is_damage() { :noted } else { :clear }
}

// How the inspection that's being filled in stands.
pub fn sheet_tones(yacht: Yacht) -> Tones {
  comparison = yacht.comparison()
  Map.of(
    Part.all,
    part => (
      part,
      match yacht.sheet.parts.get(part) {
        none => Tone.waiting
        some(:skipped(_)) => :skipped
        some(:seen(_)) if comparison is some(it) => tone_of(judge_part(it, part).verdict)
        some(:seen(grade)) => tone_of_grade(grade)
      },
    ),
  )
}

// How she stands in her log.
pub fn standing_tones(yacht: Yacht) -> Tones {
  Map.of(Part.all, part => (part, tone_of_grade(worst_on_record(yacht.log, part))))
}
