// The first screen: every yacht, and what she needs next.
import icons { Icon }
import ../app { Layout }
import ../fleet
import ../rules/log { worst_on_record }
import ../rules/parts { Part }
import ../rules/survey { check_count }
import ../rules/wording { euros, short_date }
import ../rules/yacht { Yacht }
import ./addresses { later_check_address, statement_address }
import ./backup { BackupButtons }
import ./drawing { Drawing }
import ./particulars { AddYacht }
import ./tones { sheet_tones, standing_tones }

view Quay() at "/" in Layout {
  var is_adding = false

  // Those that are out come first, with the inspections that have begun at the very front.
  live berths = fleet.yachts
    .map((id, yacht) => (id, yacht))
    .sorted_by(((_, yacht)) => (not yacht.is_on_charter(), not is_under_way(yacht), yacht.name[..]))

  <title>"Handback"</title>
  <header>
    <hgroup>
      <h1>"On the quay"</h1>
      <p>
        "Check each yacht back in. Her crew pays only for what the signed record shows is theirs."
      </p>
    </hgroup>
    <button on.click={@is_adding = true}><Icon name={icons.plus}/>"Add a yacht"</button>
  </header>
  if @is_adding { <AddYacht on.close={@is_adding = false}/> }
  if @berths.is_empty() {
    <p class="empty">"There are no yachts yet. Add one, and check her out to her first crew."</p>
  }
  <div class="berths">
    for (id, yacht) in @berths key id { <Berth id={id} yacht={yacht}/> }
  </div>
  <Promises/>
  <BackupButtons/>
}

view Promises() {
  <ul class="promises">
    <li>
      <strong>"Only what's theirs."</strong>
      " A crew is never charged for what wasn't checked at departure, or was already on record."
    </li>
    <li><strong>"Moved isn't missing."</strong>" Gear only has to turn up somewhere aboard."</li>
    <li>
      <strong>"It adds up."</strong>
      " Charges, money held and the refund come to exactly the deposit."
    </li>
  </ul>
}

fn is_under_way(yacht: Yacht) -> Bool { yacht.sheet.checks_done() > 0 }

view Berth(id: Str, yacht: Yacht) {
  <article class="card berth" aria-label={yacht.name}>
    <Drawing tones={if is_under_way(yacht) { sheet_tones(yacht) } else { standing_tones(yacht) }}/>
    <div class="stack about">
      <div class="row">
        <h2>{yacht.name}</h2>
        <span class="muted">{yacht.model}</span>
        <span class="badge end" class.primary={yacht.is_on_charter()}>{stage(yacht)}</span>
      </div>
      <p class="muted">{news(yacht)}</p>
      for position, statement in yacht.statements if statement.has_open_dispute() key position {
        <a class="dispute" href={statement_address(id, position)}>
          "{euros(statement.settlement().disputed)} is held in dispute with {statement.skipper}"
        </a>
      }
      for position, statement in yacht.statements if statement.has_open_hold() key position {
        <a class="dispute" href={statement_address(id, position)}>
          "{euros(statement.settlement().awaiting)} of {statement.skipper}'s awaits a check by {short_date(statement.last_day_to_check())}: {statement.open_holds().map(hold => hold.title).join(", ")}"
        </a>
      }
      if yacht.statements.size > 0
          and not yacht.left_to_check(yacht.statements.size - 1, fleet.date).is_empty() {
        <a class="button" href={later_check_address(id, yacht.statements.size - 1)}>
          "Make a later check of {yacht.name}"
        </a>
      }
      <div class="row actions">
        <a class="button" class.primary={is_under_way(yacht)} href="/yachts/{id}/check">
          {next_step(yacht)}
        </a>
        <a class="button ghost end" href="/yachts/{id}" aria-label="{yacht.name}'s logbook">
          "Logbook"
        </a>
      </div>
    </div>
  </article>
}

fn stage(yacht: Yacht) -> Text {
  if is_under_way(yacht) {
    return "{yacht.sheet.checks_done()} of {check_count} checked"
  }

  if yacht.is_on_charter() { "On charter" } else { "In port" }
}

pub fn next_step(yacht: Yacht) -> Text {
  if is_under_way(yacht) { return "Go on checking {yacht.name}" }
  if yacht.is_on_charter() { "Check {yacht.name} in" } else { "Check {yacht.name} out" }
}

fn news(yacht: Yacht) -> Text {
  if yacht.charter is some(charter) {
    return "Out with {charter.skipper} since {short_date(charter.left_on)}."
  }

  damaged = Part.all.count(part => worst_on_record(yacht.log, part).is_damage())
  if damaged == 0 { return "No damage on record." }
  "Damage on record in {damaged.with_noun("place", "places")}."
}
