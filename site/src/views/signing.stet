// What signing a departure and signing a return have in common.
import ../fleet
import ../rules/ink { Ink }
import ../rules/log { Signers }
import ../rules/survey { Survey, check_count }
import ../rules/yacht { Blocker, Yacht }
import ./answers { obstacle_in }
import ./form_dialog { FormDialog }
import ./pad { Pad }

// A warning for each thing that keeps her sheet from being signed.
pub view Blockers(id: Str, yacht: Yacht, blockers: [Blocker]) {
  for blocker in blockers {
    match blocker {
      // A departure warns of this above every step, in LeftOpen.
      :unsigned_later_check => {}
      :unanswered_checks => <Unfinished id={id} yacht={yacht}/>
      :mistyped_counts => <Miscounted id={id} yacht={yacht}/>
      :shut_cabins => <ShutCabins sheet={yacht.sheet}/>
    }
  }
}

view Unfinished(id: Str, yacht: Yacht) {
  live left = check_count - yacht.sheet.checks_done()

  <div class="alert warning row unfinished">
    <span>
      "{@left.with_noun("check has", "checks have")} no answer yet. Whatever isn't examined can't be charged for"
      if yacht.is_on_charter() { ", unless money is held for a later check." } else { "." }
    </span>
    <button class="small end" on.click={fleet.fill_in(id, it => it.sheet.skip_the_rest())}>
      "Mark the rest as not examined"
    </button>
  </div>
}

view Miscounted(id: Str, yacht: Yacht) {
  live counts = yacht.miscounts().map(field => {
    "{yacht.terms.inventory[field.id].name} ({field.locker.label.lower_ascii()})"
  })

  <div class="alert danger row unfinished miscounted">
    <span>
      "Nothing can be signed until these have a count from 0 to 999: {@counts.join(", ")}."
    </span>
    <a class="button small end" href="/yachts/{id}/check?step=lockers">"Go to the gear"</a>
  </div>
}

view ShutCabins(sheet: Survey) {
  live reasons = sheet.counted_but_shut().filter_map(part => {
    "{part.label}: {(try obstacle_in(sheet.parts.get(part))).label.lower_ascii()}."
  })

  <p class="alert danger unfinished shut-cabins">
    "{@reasons.join(" ")} But “Cabins and saloon” is counted, and gear could be in there. Before signing, change that answer under Condition, or give “Cabins and saloon” as not examined under Gear."
  </p>
}

pub view SigningDialog(
  title: Str,
  skipper: Str,
  problem: Text?,
  children: view(),
  on.sign: Signers,
  on.close,
) {
  var checker = fleet.checker
  var ink: Ink = []

  fn sign() {
    on.sign(Signers { checker: @checker.trim(), skipper: skipper.trim(), ink: @ink })
  }

  <FormDialog
    title={title}
    accept="Sign"
    problem={problem}
    on.accept={sign()}
    on.close={on.close()}
  >
    children()
    <Pad ink={edit @ink}/>
    <label>"Checker's name" <input value={edit @checker}/></label>
  </FormDialog>
}
