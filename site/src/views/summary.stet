// One inspection in brief: whatever wasn't simply in order.
import ../rules/gear { Gear, GearId, Locker }
import ../rules/parts { Part }
import ../rules/survey { Answer, Spot, Survey, all_spots }
import ../rules/wording { level, not_found }
import ./answers { obstacle_in }

pub view Summary(survey: Survey, inventory: Map<GearId, Gear>, unfound: Map<GearId, Int>) {
  so_far = if survey.is_complete() { "" } else { " so far" }

  <dl class="summary">
    <Fact name="Damage and wear" items={marks(survey)} otherwise="None{so_far}"/>
    <Fact name="Gear short" items={shortages(survey, inventory, unfound)} otherwise="None{so_far}"/>
    <Fact name="Not examined" items={unexamined(survey)} otherwise="Nothing{so_far}"/>
    <div>
      <dt>"Fuel"</dt><dd>{survey.gauge().map(eighths => level(eighths)) else "Not read"}</dd>
    </div>
  </dl>
}

// A later check is short, so all that it saw is listed.
pub view LaterSummary(found: Survey, inventory: Map<GearId, Gear>, unfound: Map<GearId, Int>) {
  <dl class="summary">
    for spot in all_spots() if found.has_seen(spot) key spot {
      <Fact name={spot.label()} items={seen_at(found, spot, inventory)} otherwise="Empty"/>
    }
    if not unfound.is_empty() {
      <Fact name="Gear short" items={unfound_lines(inventory, unfound)} otherwise=""/>
    }
  </dl>
}

fn seen_at(found: Survey, spot: Spot, inventory: Map<GearId, Gear>) -> List<Text> {
  match spot {
    :part(part) => if found.grade(part) is some(grade) {
      [with_note(grade.label, found, part)]
    } else {
      []
    }
    :locker(locker) => found.entered_in(locker).keys().filter_map(id => {
      "{(try inventory.get(id)).name}: {found.count_in(locker, id)}"
    })
    :gauge => if found.gauge() is some(eighths) { [level(eighths)] } else { [] }
  }
}

view Fact(name: Str, items: [Text], otherwise: Str) {
  <div>
    <dt>{name}</dt>
    if items.is_empty() { <dd>{otherwise}</dd> }
    for at, item in items key at { <dd>{item}</dd> }
  </div>
}

fn marks(survey: Survey) -> List<Text> {
  Part.all.filter_map(part => {
    grade = try survey.grade(part)
    if grade == :sound and (survey.notes.get(part) else "").is_blank() { return none }
    with_note("{part.label}: {grade.label.lower_ascii()}", survey, part)
  })
}

pub fn unfound_lines(inventory: Map<GearId, Gear>, unfound: Map<GearId, Int>) -> List<Text> {
  unfound.map((id, count) => "{inventory[id].name}: {not_found(count)}")
}

// Gear that may be in a locker that stayed shut isn't called short, unless it's unfound.
fn shortages(
  survey: Survey,
  inventory: Map<GearId, Gear>,
  unfound: Map<GearId, Int>,
) -> List<Text> {
  var short = List<Text>()
  for id, gear in inventory {
    found = survey.count_aboard(id)
    if found < gear.quantity and survey.has_searched_for(gear) {
      short.push("{gear.name}: {found} of {gear.quantity}")
    } else if found < gear.quantity and unfound.get(id) is some(count) {
      short.push("{gear.name}: {not_found(min(count, gear.quantity - found))}")
    }
  }

  short
}

fn unexamined(survey: Survey) -> List<Text> {
  parts = Part.all.filter_map(part => {
    with_note(try why_not(part.label, survey.parts.get(part)), survey, part)
  })

  lockers = Locker.all.filter_map(locker => why_not(locker.label, survey.lockers.get(locker)))
  parts + lockers + if why_not("Fuel", survey.fuel) is some(words) { [words] } else { [] }
}

fn why_not<T>(what: Str, answer: read Answer<T>?) -> Text? {
  "{what}: {(try obstacle_in(answer)).label.lower_ascii()}"
}

fn with_note(words: Str, survey: Survey, part: Part) -> Text {
  note = (survey.notes.get(part) else "").trim()
  if note.is_empty() { words } else { "{words}, “{note}”" }
}
