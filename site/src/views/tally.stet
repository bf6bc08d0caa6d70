// What the lockers add up to, across the whole yacht.
import ../rules/gear { Locker }
import ../rules/losses { judge_gear }
import ../rules/reasons
import ../rules/stock { count_on_record }
import ../rules/yacht { Yacht }
import ./answers { VerdictBadge }

pub view Tally(yacht: Yacht) {
  live left = Locker.all.size - yacht.sheet.lockers.size
  live is_done = @left == 0 and yacht.miscounts().is_empty()

  <aside class="card stack tally" aria-label="All aboard">
    <h2>"All aboard"</h2>
    if @left > 0 {
      <p class="muted">
        "{@left.with_noun("locker", "lockers")} still to open. Gear is totalled across the whole yacht, so it only has to turn up somewhere."
      </p>
    } else if not @is_done {
      <p class="muted">"A count is still to be put right."</p>
    }
    if yacht.is_on_charter() {
      <AtReturn yacht={yacht} is_done={@is_done}/>
    } else {
      <AtDeparture yacht={yacht} is_done={@is_done}/>
    }
  </aside>
}

view AtReturn(yacht: Yacht, is_done: Bool) {
  comparison = yacht.comparison() else return

  // While there are lockers to open, most gear is simply still to be found.
  findings = yacht.terms.inventory
    .map((id, gear) => judge_gear(comparison, id, gear))
    .filter(it => if is_done { it.verdict != :unchanged } else { it.verdict is :moved | :missing })

  if is_done and findings.is_empty() { <p>"Everything is where it was."</p> }
  for finding in findings key finding.subject {
    <div class="note">
      <div class="row">
        <strong>{reasons.title(comparison, finding.subject)}</strong>
        <VerdictBadge finding={finding}/>
      </div>
      <small class="muted">{reasons.reason(comparison, finding)}</small>
    </div>
  }
}

view AtDeparture(yacht: Yacht, is_done: Bool) {
  live warnings = departure_warnings(yacht)

  if is_done {
    if @warnings.is_empty() { <p>"She has her full inventory."</p> }
    for at, (name, warning) in @warnings key at {
      <div class="note"><strong>{name}</strong><small class="muted">{warning}</small></div>
    }
  }
}

fn departure_warnings(yacht: Yacht) -> List<(Text, Text)> {
  var warnings = List<(Text, Text)>()
  for id, gear in yacht.terms.inventory {
    (found, logged) = (yacht.sheet.count_aboard(id), count_on_record(yacht.log, id, gear))
    if logged < min(found, gear.quantity) {
      warnings.push(
        (
          gear.name,
          "{found} counted, but the log shows {logged}. Log a restock, or the crew will answer for only {logged}.",
        )
      )
    } else if found > gear.quantity {
      warnings.push(
        (
          gear.name,
          "{found} counted, but the crew will answer for only the {gear.quantity} that she carries.",
        )
      )
    } else if found < gear.quantity and not yacht.sheet.has_searched_for(gear) {
      warnings.push(
        (
          gear.name,
          "{found} of {gear.quantity} could be seen, and the crew will answer for no more.",
        )
      )
    } else if found < gear.quantity {
      warnings.push((gear.name, "She leaves with {found} of {gear.quantity}."))
    }
  }

  warnings
}
