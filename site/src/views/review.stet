// The last step of a return: the skipper reads the statement, and can object to any charge.
import icons { Icon }
import router
import ../fleet
import ../rules/log { Signers }
import ../rules/statement { Hold, Line, Statement }
import ../rules/yacht { Yacht }
import ./addresses { statement_address }
import ./correcting { CorrectDeposit }
import ./holding { HoldButtons, HoldForm, Offers }
import ./paper { Paper }
import ./signing { Blockers, SigningDialog }
import ./split { Split }

pub view Review(id: Str, yacht: Yacht, draft: Statement) {
  // What's signed is the statement as it was when the dialog opened.
  var shown: Statement? = none
  var holding: Hold? = none
  live blockers = yacht.handback_blockers()

  <div class="stack">
    <Blockers id={id} yacht={yacht} blockers={@blockers}/>
    <Paper
      heading={yacht.heading_of(yacht.statements.size)}
      statement={draft}
      lists_unexamined={yacht.sheet.is_complete()}
    >
      view response(_, line) { <Objecting id={id} line={line}/> }
      view hold_response(hold) {
        <HoldButtons id={id} hold={hold} on.change={@holding = hold}/>
      }

      <Offers yacht={yacht} draft={draft} on.choose={@holding = value}/>
      <CorrectDeposit id={id} deposit={draft.deposit}/>
      <label>
        "Anything else that the skipper wants on record"
        <textarea
          value={yacht.charter?.remarks else ""}
          on.input={fleet.fill_in(id, it => it.set_remarks(value))}
        ></textarea>
      </label>
      <button class="primary" disabled={not @blockers.is_empty()} on.click={@shown = draft}>
        <Icon name={icons.pen_line}/>"Sign the handback"
      </button>
    </Paper>
  </div>
  if @holding is some(hold) {
    <HoldForm id={id} yacht={yacht} hold={hold} on.close={@holding = none}/>
  }
  if @shown is some(statement) {
    <SignBack id={id} statement={statement} on.close={@shown = none}/>
  }
}

view SignBack(id: Str, statement: Statement, on.close) {
  var problem: Text? = none

  fn sign(signers: Signers) {
    position = fleet.sign_back(id, statement, signers) catch refusal {
      @problem = refusal.message()
      return
    }

    router.replace(statement_address(id, position))
  }

  <SigningDialog
    title="Sign the handback"
    skipper={statement.skipper}
    problem={@problem}
    on.sign={sign(value)}
    on.close={on.close()}
  >
    <Split settlement={statement.settlement()}/>
    <p>
      "{statement.skipper} has read this statement. Signing doesn't give up any objection, and the findings can't be changed afterward."
    </p>
  </SigningDialog>
}

// The money is held from the moment that the skipper objects, whether or not they say why.
view Objecting(id: Str, line: Line) {
  var has_just_objected = false

  fn set(text: Str?) {
    subject = line.finding.subject
    fleet.fill_in(id, it => it.object(subject, text))
  }

  if line.objection is some(objection) {
    <button
      class="small respond"
      aria-label="Withdraw the objection to {line.title}"
      on.click={set(none)}
    >
      "Withdraw"
    </button>
    <label class="objection">
      "The skipper's objection"
      <textarea
        aria-label="Objection to {line.title}"
        autofocus={@has_just_objected}
        value={objection.text}
        on.input={set(value)}
      ></textarea>
    </label>
  } else if line.finding.amount() > 0 {
    <button
      class="small respond"
      aria-label="Object to {line.title}"
      on.click={
        set("")
        @has_just_objected = true
      }
    >
      "Object"
    </button>
  }
}
