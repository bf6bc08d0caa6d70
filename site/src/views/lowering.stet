// Lowers a charge on a statement that has been signed.
import ../fleet
import ../rules/money { Amount }
import ../rules/statement { Line }
import ../rules/wording { euros }
import ./form_dialog { FormDialog }

pub view LowerCharge(id: Str, statement: Size, position: Size, line: Line) {
  var is_lowering = false

  if line.charged() > 0 {
    <button
      class="small respond no-print"
      aria-label="Lower {line.title}"
      on.click={@is_lowering = true}
    >
      "Lower"
    </button>
    if @is_lowering {
      <Form
        id={id}
        statement={statement}
        position={position}
        line={line}
        on.close={@is_lowering = false}
      />
    }
  }
}

view Form(id: Str, statement: Size, position: Size, line: Line, on.close) {
  var lowered: Amount? = none
  var reason = ""
  var lowered_by = ""
  var problem: Text? = none

  fn save() {
    amount = @lowered else {
      @problem = "Enter the new charge, or 0 to drop it."
      return
    }

    (today, why, name) = (fleet.today(), copy @reason.trim(), copy @lowered_by.trim())
    fleet.change(
      id,
      yacht => yacht.lower(today, statement, position, amount, why, name),
    ) catch refusal {
      @problem = refusal.message()
      return
    }

    on.close()
  }

  <FormDialog
    title="Lower the charge: {line.title}"
    accept="Lower it"
    problem={@problem}
    on.accept={save()}
    on.close={on.close()}
  >
    <p>
      "It stands at {euros(line.charged())}, and can't be raised again. Her log stays as it is."
    </p>
    <label>"New charge in euros" <input inputmode="decimal" value={edit @lowered}/></label>
    <label>"Reason" <input value={edit @reason}/></label>
    <label>"Lowered by" <input value={edit @lowered_by}/></label>
  </FormDialog>
}
