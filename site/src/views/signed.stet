// A statement that has been signed. It can be printed, and followed up.
import icons { Icon }
import ../app { Layout, NotFound }
import ../fleet
import ../rules/money { Price }
import ../rules/statement { Line }
import ../rules/wording { euros, full_date }
import ../rules/yacht { Yacht }
import ./addresses { later_check_address, statement_position }
import ./form_dialog { FormDialog }
import ./lowering { LowerCharge }
import ./pad { Signature }
import ./paper { Paper }
import ./releasing { ReleaseHold }

view SignedStatement(id: Text, number: Int) at "/yachts/{id}/statements/{number}" in Layout {
  if fleet.yachts.get(id) is some(yacht) and statement_position(yacht, number) is some(position) {
    <Signed id={id} yacht={yacht} position={position}/>
  } else {
    <NotFound what="statement"/>
  }
}

view Signed(id: Str, yacht: Yacht, position: Size) {
  statement = yacht.statements.get(position) else return
  heading = yacht.heading_of(position)

  <title>"{heading.name}'s statement for {statement.skipper}"</title>
  <header class="no-print">
    <hgroup>
      <h1>{heading.name}</h1><p>"Handed back on {full_date(statement.returned_on)}."</p>
    </hgroup>
    <a class="button" href="/yachts/{id}">"Logbook and repairs"</a>
    <button class="primary" on.click={Window.print()}><Icon name={icons.printer}/>"Print"</button>
  </header>

  left = yacht.left_to_check(position, fleet.date)

  if not left.is_empty() {
    <div class="alert row unchecked no-print">
      <span>"Still to examine: {left.map(spot => Text(spot.label())).join(", ")}."</span>
      <a class="button end" href={later_check_address(id, position)}>"Make a later check"</a>
    </div>
  }
  <Paper heading={heading} statement={statement}>
    view response(at, line) {
      <LowerCharge id={id} statement={position} position={at} line={line}/>
      <Dispute id={id} statement={position} position={at} line={line}/>
    }
    view hold_response(hold) {
      <ReleaseHold id={id} statement={position} hold={hold}/>
    }

    if not statement.remarks.is_empty() {
      <div><h3>"The skipper's remarks"</h3><p class="words remarks">{statement.remarks}</p></div>
    }
    if yacht.return_of(position)?.signers is some(signers) {
      <div class="signatures">
        <p><strong>{signers.checker}</strong><small class="muted">"Checker"</small></p>
        <div>
          <Signature ink={signers.ink}/>
          <p><strong>{signers.skipper}</strong><small class="muted">"Skipper"</small></p>
        </div>
      </div>
    }
  </Paper>
}

view Dispute(id: Str, statement: Size, position: Size, line: Line) {
  var is_settling = false

  objection = line.objection else return

  if line.is_disputed() {
    <button
      class="small respond no-print"
      aria-label="Settle {line.title}"
      on.click={@is_settling = true}
    >
      "Settle"
    </button>
    if @is_settling {
      <Settle
        id={id}
        statement={statement}
        position={position}
        line={line}
        on.close={@is_settling = false}
      />
    }
  }
  <div class="objection">
    <p class="words">
      if line.is_found_later() {
        "This was found later, so the skipper hasn't signed for it."
      } else if objection.text.is_blank() {
        "The skipper objects."
      } else {
        "The skipper objects: “{objection.text.trim()}”"
      }
    </p>
    if objection.agreed is some(agreed) {
      <strong>"Settled at {euros(agreed)}, of {euros(line.claimed())} claimed."</strong>
    }
  </div>
}

view Settle(id: Str, statement: Size, position: Size, line: Line, on.close) {
  var agreed: Price? = none
  var problem: Text? = none
  live claimed = line.claimed()

  fn settle() {
    amount = @agreed else {
      @problem = "Enter the amount that was agreed, or 0 to drop the charge."
      return
    }

    fleet.change(id, yacht => yacht.agree(statement, position, amount)) catch refusal {
      @problem = refusal.message()
    }
  }

  <FormDialog
    title="Settle the dispute: {line.title}"
    accept="Settle"
    problem={@problem}
    on.accept={settle()}
    on.close={on.close()}
  >
    <p>"The base claimed {euros(@claimed)}. Once it's settled, it can't be reopened."</p>
    <label>"Agreed charge in euros" <input inputmode="decimal" value={edit @agreed}/></label>
    <div class="row">
      <button type="button" class="small" on.click={@agreed = 0}>"Nothing"</button>
      <button type="button" class="small" on.click={@agreed = Price.of(@claimed.div(2, :down))}>
        "Half"
      </button>
      <button type="button" class="small" on.click={@agreed = Price.of(@claimed)}>
        "All of it"
      </button>
    </div>
  </FormDialog>
}
