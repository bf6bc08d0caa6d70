// The first step of an inspection: grading each part.
import icons { Icon }
import ../fleet
import ../rules/damage { judge_part }
import ../rules/expected { expected_grade, parts_as_expected }
import ../rules/parts { Area, Grade, Part }
import ../rules/reasons
import ../rules/survey { Answer, Obstacle }
import ../rules/yacht { Yacht }
import ./answers { ObstacleField, VerdictBadge, obstacle_in }
import ./drawing { Drawing, Legend }
import ./tones { Tone, sheet_tones }
import ./trail { Trail }

const obstacles: List<Obstacle> = [:no_access, :jammed, :no_diver, :wind, :no_time]

pub view Condition(id: Str, yacht: Yacht) {
  var selected: Part? = none
  live left = Part.all.size - yacht.sheet.parts.size
  live tones = Tone.all.filter(tone => yacht.is_on_charter() or tone != :charged)

  fn show(part: Part) {
    @selected = part
    Window.focus("open-{part.name}")
    Window.scroll_into_view("row-{part.name}")
  }

  <div class="beside">
    <figure>
      <Drawing
        tones={sheet_tones(yacht)}
        is_numbered={true}
        selected={@selected}
        on.pick={show(value)}
      />
      <Legend entries={@tones.map(tone => (tone, tone.label))}/>
    </figure>
    <div class="stack">
      <p class="muted hint">"Pick a part on the drawing or in the list to grade it."</p>
      for area in Area.all {
        <section class="card area">
          <h2>{area.label}</h2>
          for part in Part.all if part.area == area {
            <PartRow
              id={id}
              yacht={yacht}
              part={part}
              is_open={@selected == part}
              on.toggle={if @selected == part { @selected = none } else { show(part) }}
            />
          }
        </section>
      }
      if @left > 0 {
        <button on.click={fleet.fill_in(id, it => parts_as_expected(edit it))}>
          <Icon name={icons.check_check}/>"I've seen the rest, and they're as before"
        </button>
      }
    </div>
  </div>
}

fn answer(id: Str, part: Part, given: Answer<Grade>?) {
  fleet.fill_in(id, yacht => if given is some(it) {
    yacht.sheet.parts[part] = it
  } else {
    _ = yacht.sheet.parts.swap_remove(part)
  })
}

view PartRow(id: Str, yacht: Yacht, part: Part, is_open: Bool, on.toggle) {
  live before = expected_grade(yacht, part)
  live finding = yacht.comparison().map(comparison => judge_part(comparison, part))

  fn mark_as_before() {
    answer(id, part, :seen(@before))
    Window.focus("open-{part.name}")
  }

  <div class="part" id="row-{part.name}" class.open={is_open}>
    <div class="summary">
      <button
        class="plain"
        id="open-{part.name}"
        aria-label={part.label}
        aria-expanded={is_open}
        on.click={on.toggle()}
      >
        <span class="pin">"{Int(part) + 1}"</span>
        <span>{part.label}<small class="muted">{on_record(yacht, part, @before)}</small></span>
      </button>
      match yacht.sheet.parts.get(part) {
        none => {
          <button class="small" aria-label="{part.label} as before" on.click={mark_as_before()}>
            "As before"
          </button>
        }
        some(_) if @finding is some(finding) => <VerdictBadge finding={finding}/>
        some(:seen(grade)) => {
          <span
            class="badge verdict"
            class.warning={grade.is_damage()}
            class.success={not grade.is_damage()}
          >
            {grade.label}
          </span>
        }
        some(:skipped(_)) => <span class="badge verdict">"Not examined"</span>
      }
    </div>
    if is_open {
      <Grading id={id} yacht={yacht} part={part}/>
    }
  </div>
}

fn on_record(yacht: Yacht, part: Part, before: Grade) -> Text {
  known = if before.is_damage() {
    "{before.label} damage on record"
  } else {
    "{before.label} before"
  }

  if yacht.charter is some(charter) and charter.departure.grade(part) is none {
    return if before.is_damage() {
      "{known}, not checked at departure"
    } else {
      "Not checked at departure"
    }
  }

  known
}

view Grading(id: Str, yacht: Yacht, part: Part) {
  live chosen = yacht.sheet.grade(part)
  live note = yacht.sheet.notes.get(part) else ""

  <div class="stack grading">
    <Grades chosen={@chosen} on.choose={answer(id, part, :seen(value))}/>
    <div class="details">
      <input
        aria-label="Note"
        placeholder="What and where, exactly?"
        value={@note}
        on.input={fleet.fill_in(id, it => it.sheet.notes[part] = copy value)}
      />
      <ObstacleField
        what={part.label}
        obstacle={obstacle_in(yacht.sheet.parts.get(part))}
        choices={obstacles}
        on.choose={answer(id, part, value.map(obstacle => :skipped(obstacle)))}
      />
    </div>
    if @chosen is some(grade) and remark(yacht, part, grade) is some(words) {
      <p class="why" role="status">{words}</p>
    }
    <Trail log={yacht.log} part={part}/>
  </div>
}

pub view Grades(chosen: Grade?, on.choose: Grade) {
  <div class="grades" role="group" aria-label="Grade">
    for grade in Grade.all {
      <button aria-pressed={chosen == grade} title={grade.meaning} on.click={on.choose(grade)}>
        {grade.label}
      </button>
    }
  </div>
  if chosen is some(grade) { <small class="muted">"{grade.meaning}."</small> }
}

// At a return this is the reason for the verdict. At a departure it's a warning, if there's one.
fn remark(yacht: Yacht, part: Part, grade: Grade) -> Text? {
  if yacht.comparison() is some(comparison) {
    return reasons.reason(comparison, judge_part(comparison, part))
  }

  logged = expected_grade(yacht, part)
  if logged.is_damage() and logged.is_worse_than(grade) {
    return "The log shows worse than this. Unless a repair is logged before she leaves, the old damage stands."
  }

  has_note = not (yacht.sheet.notes.get(part) else "").is_blank()
  if has_note and not grade.is_damage() {
    return "The return is compared by grade, and not by note. If this is damage, grade it so."
  }

  none
}
