// A yacht's whole log, newest first.
import icons { Icon }
import ../rules/log { Event, Inspection, LaterCheck, TakenBack }
import ../rules/wording { full_date }
import ../rules/yacht { Yacht }
import ./pad { Signature }
import ./summary { LaterSummary, Summary }

pub view Entries(id: Str, yacht: Yacht) {
  if yacht.log.is_empty() {
    <p class="empty">"Her log begins when she's first signed out."</p>
  }
  <ol class="entries">
    for at, entry in reverse yacht.log key at {
      <li>
        <span class="mark"><Icon name={icon_for(entry.event)}/></span>
        <div>
          <div class="row">
            <strong>{headline(entry.event)}</strong>
            <span class="muted">{full_date(entry.day)}</span>
          </div>
          match entry.event {
            :inspection(signed) => <Details id={id} signed={signed}/>
            :later_check(check) => <LaterDetails id={id} yacht={yacht} check={check}/>
            :repair(repair) => <p class="muted">{repair.note}</p>
            :taken_back(it) => <Mistake it={it}/>
            :restock(_) => {}
          }
        </div>
      </li>
    }
  </ol>
}

view Details(id: Str, signed: Inspection) {
  <div class="card stack">
    <Summary survey={signed.survey} inventory={signed.inventory}/>
    <div class="row">
      <span class="muted">"Checked by {signed.signers.checker}"</span>
      if signed.occasion is :handback(position) {
        <a class="end" href="/yachts/{id}/statements/{position + 1}">"Statement {position + 1}"</a>
      }
    </div>
    <Signature ink={signed.signers.ink}/>
  </div>
}

view LaterDetails(id: Str, yacht: Yacht, check: LaterCheck) {
  signed = yacht.return_of(check.statement) else return

  <div class="card stack">
    <LaterSummary found={check.found} inventory={signed.inventory}/>
    <div class="row">
      <span class="muted">"Checked by {check.checker}"</span>
      <a class="end" href="/yachts/{id}/statements/{check.statement + 1}">
        "Statement {check.statement + 1}"
      </a>
    </div>
  </div>
}

view Mistake(it: TakenBack) {
  <p class="muted"><s>{it.repair.note}</s></p>
  <p>"Taken back on {full_date(it.day)} by {it.taken_back_by}: “{it.reason}”"</p>
}

fn headline(event: Event) -> Text {
  match event {
    :inspection(signed) if signed.occasion == :departure => "Signed out to {signed.signers.skipper}"
    :inspection(signed) => "Handed back by {signed.signers.skipper}"
    :repair(repair) if repair.is_renewal => "{repair.part.label} renewed"
    :repair(repair) => "{repair.part.label} repaired"
    :restock(restock) => "{restock.name}: {restock.count} put aboard"
    :later_check(_) => "Later check"
    :taken_back(it) => "{headline(:repair(it.repair))} (taken back)"
  }
}

fn icon_for(event: Event) -> icons.Drawing {
  match event {
    :inspection(signed) => if signed.occasion == :departure { icons.sailboat } else { icons.anchor }
    :repair(_) => icons.wrench
    :restock(_) => icons.package_plus
    :later_check(_) => icons.search_check
    :taken_back(_) => icons.undo_2
  }
}
