// Corrects the deposit of a crew whose handback isn't signed yet.
import ../fleet
import ../rules/money { Price }
import ../rules/wording { euros }
import ./form_dialog { FormDialog }

pub view CorrectDeposit(id: Str, deposit: Price) {
  var is_correcting = false

  <div class="row no-print">
    <button class="small" on.click={@is_correcting = true}>"Correct the deposit"</button>
  </div>
  if @is_correcting {
    <Form id={id} deposit={deposit} on.close={@is_correcting = false}/>
  }
}

view Form(id: Str, deposit: Price, on.close) {
  var paid: Price? = none
  var reason = ""
  var corrected_by = ""
  var problem: Text? = none

  fn save() {
    amount = @paid else {
      @problem = "Enter the deposit that was paid."
      return
    }

    (today, why, name) = (fleet.today(), copy @reason.trim(), copy @corrected_by.trim())
    fleet.change(id, yacht => yacht.correct_deposit(today, amount, why, name)) catch refusal {
      @problem = refusal.message()
      return
    }

    on.close()
  }

  <FormDialog
    title="Correct the deposit"
    accept="Correct it"
    problem={@problem}
    on.accept={save()}
    on.close={on.close()}
  >
    <p>"It stands at {euros(deposit)}. The skipper's statement lists every correction."</p>
    <label>"Deposit in euros" <input inputmode="decimal" value={edit @paid}/></label>
    <label>"Reason" <input value={edit @reason}/></label>
    <label>"Corrected by" <input value={edit @corrected_by}/></label>
  </FormDialog>
}
