// A yacht's whole log, newest first.
import icons { Icon }
import ../rules/log { Event, Inspection, LaterCheck, Repair, TakenBack }
import ../rules/stock { unfound_gear }
import ../rules/wording { full_date }
import ../rules/yacht { Yacht }
import ./addresses { statement_address, statement_number }
import ./pad { Signature }
import ./summary { LaterSummary, Summary }
import ./taking_back { TakeBackForm }

pub view Entries(id: Str, yacht: Yacht) {
  // The form outlasts its button, so that it can say why it's too late.
  var taking_back: (Size, Repair)? = none

  if yacht.log.is_empty() {
    <p class="empty">"Her log begins when she's first signed out."</p>
  }
  <ol class="entries">
    for at, entry in reverse yacht.log key at {
      <li class.taken-back={entry.event is :taken_back(_)}>
        <span class="mark"><Icon name={icon_for(entry.event)}/></span>
        <div>
          <div class="row">
            <strong>{headline(entry.event)}</strong>
            <span class="muted">{full_date(entry.day)}</span>
          </div>
          match entry.event {
            :inspection(signed) => <Details id={id} yacht={yacht} signed={signed} at={at}/>
            :later_check(check) => <LaterDetails id={id} yacht={yacht} check={check} at={at}/>
            :repair(repair) => {
              <p class="muted">{repair.note}</p>
              if yacht.can_take_back(at) {
                <button
                  aria-label="Take back the repair of {repair.part.label}"
                  on.click={@taking_back = (at, repair)}
                >
                  <Icon name={icons.undo_2}/>"Take back"
                </button>
              }
            }
            :taken_back(it) => <Mistake it={it}/>
            :restock(_) => {}
          }
        </div>
      </li>
    }
  </ol>
  if @taking_back is some((at, repair)) {
    <TakeBackForm id={id} yacht={yacht} at={at} repair={repair} on.close={@taking_back = none}/>
  }
}

// `at` is its place in her log. It shows what was unfound then, whatever has turned up since.
view Details(id: Str, yacht: Yacht, signed: Inspection, at: Size) {
  unfound = unfound_gear(yacht.log[..at + 1], signed.inventory)

  <div class="card stack">
    <Summary survey={signed.survey} inventory={signed.inventory} unfound={unfound}/>
    <div class="row">
      <span class="muted">"Checked by {signed.signers.checker}"</span>
      if signed.occasion is :handback(position) { <StatementLink id={id} position={position}/> }
    </div>
    <Signature ink={signed.signers.ink}/>
  </div>
}

view LaterDetails(id: Str, yacht: Yacht, check: LaterCheck, at: Size) {
  signed = yacht.return_of(check.statement) else return
  unfound = unfound_gear(yacht.log[..at + 1], signed.inventory)

  <div class="card stack">
    <LaterSummary found={check.found} inventory={signed.inventory} unfound={unfound}/>
    <div class="row">
      <span class="muted">"Checked by {check.checker}"</span>
      <StatementLink id={id} position={check.statement}/>
    </div>
  </div>
}

view StatementLink(id: Str, position: Size) {
  <a class="end" href={statement_address(id, position)}>"Statement {statement_number(position)}"</a>
}

view Mistake(it: TakenBack) {
  <p class="muted"><s>{it.repair.note}</s></p>
  <p>"Taken back on {full_date(it.day)} by {it.taken_back_by}: “{it.reason}”"</p>
}

fn headline(event: Event) -> Text {
  match event {
    :inspection(signed) if signed.occasion == :departure => "Signed out to {signed.signers.skipper}"
    :inspection(signed) => "Handed back by {signed.signers.skipper}"
    :repair(repair) if repair.is_renewal => "{repair.part.label} renewed"
    :repair(repair) => "{repair.part.label} repaired"
    :restock(restock) => "{restock.name}: {restock.count} put aboard"
    :later_check(_) => "Later check"
    :taken_back(it) => "{headline(:repair(it.repair))} (taken back)"
  }
}

fn icon_for(event: Event) -> icons.Drawing {
  match event {
    :inspection(signed) => if signed.occasion == :departure { icons.sailboat } else { icons.anchor }
    :repair(_) => icons.wrench
    :restock(_) => icons.package_plus
    :later_check(_) => icons.search_check
    :taken_back(_) => icons.undo_2
  }
}
