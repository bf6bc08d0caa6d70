// The forms that add a yacht, change her particulars and remove her.
import router
import time
import widgets/dialog
import ../fleet
import ../rules/money { Price }
import ../rules/terms { Litres, Terms, highest_fuel_price, read_fuel_price }
import ../rules/usual_gear { add_usual_gear }
import ../rules/wording { euros }
import ../rules/yacht { Yacht }
import ./form_dialog { FormDialog }

data Particulars {
  name: Text,
  model: Text,
  launched: time.Date,
  deposit: Price,
  tank: Litres,
  fuel_price: Price,
}

pub view AddYacht(on.close) {
  fn add(entered: Particulars) {
    Particulars { name, model, launched, deposit, tank, fuel_price } = entered
    var terms = Terms { launched, deposit, tank, fuel_price }
    add_usual_gear(edit terms, launched)
    router.push("/yachts/{fleet.add(Yacht(name, model, terms))}?section=inventory")
  }

  <Form title="Add a yacht" yacht={none} on.save={add(value)} on.close={on.close()}>
    <p class="muted">
      "She starts with the usual inventory and prices, which you can then change."
    </p>
  </Form>
}

pub view EditYacht(id: Str, yacht: Yacht, on.close) {
  var refused: Text? = none

  fn save(entered: Particulars) {
    Particulars { name, model, launched, deposit, tank, fuel_price } = entered
    fleet.change(id, it => {
      terms = Terms { ..it.terms, launched, deposit, tank, fuel_price }
      if terms != it.terms { it.set_terms(terms) }
      it.rename(name, model)
    }) catch refusal {
      @refused = refusal.message()
      return
    }

    on.close()
  }

  action remove() {
    skip if running

    detail = "Her log and her statements go too, along with any dispute or hold that's still open. This can't be undone."
    if await dialog.confirm(
      "Remove {yacht.name}?",
      detail: detail,
      accept: "Remove",
      is_destructive: true,
    ) {
      fleet.remove(id)
      router.replace("/")
    }
  }

  <Form
    title="Her particulars"
    yacht={yacht}
    refused={@refused}
    on.save={save(value)}
    on.close={on.close()}
  >
    <button type="button" class="link" on.click={remove()}>"Remove her from the fleet"</button>
  </Form>
}

// It has both examples, since a Greek phone's keypad may have no point.
fn fuel_price_advice() -> Text {
  "Enter the price of a litre in euros and cents, such as 1.69 or 1,69. It can't be above {euros(highest_fuel_price)}."
}

view Form(
  title: Str,
  yacht: read Yacht?,
  refused: Text? = none,
  children: view(),
  on.save: Particulars,
  on.close,
) {
  var name = yacht?.name else ""
  var model = yacht?.model else ""
  var launched = yacht?.terms.launched
  var deposit: Price? = yacht?.terms.deposit else 2500
  var tank: Litres? = yacht?.terms.tank else 200
  var fuel_price = "{yacht?.terms.fuel_price else 1.95}"
  var problem: Text? = none
  live is_locked = yacht?.is_on_charter() else false

  // A price that's locked can't be put right, so she can be renamed whatever it is.
  fn entered_fuel_price() -> Price? {
    if @is_locked and yacht?.terms.fuel_price is some(saved) and @fuel_price == "{saved}" {
      return saved
    }

    read_fuel_price(@fuel_price)
  }

  fn entered() -> Particulars? {
    if @name.is_blank() { return none }
    Particulars {
      name: @name.trim(),
      model: @model.trim(),
      launched: try @launched,
      deposit: try @deposit,
      tank: try @tank,
      fuel_price: try entered_fuel_price(),
    }
  }

  fn save() {
    @problem = none
    match entered() {
      none if not @fuel_price.is_blank() and entered_fuel_price() is none =>
        @problem = fuel_price_advice()
      none => @problem = "Only the model can be left blank."
      some(it) if it.launched > fleet.today() =>
        @problem = "She can't have been launched in the future."
      some(it) => on.save(it)
    }
  }

  <FormDialog
    title={title}
    accept="Save"
    problem={if @problem is none { refused } else { @problem }}
    on.accept={save()}
    on.close={on.close()}
  >
    <div class="pairs">
      <label>"Name" <input value={edit @name}/></label>
      <label>"Model" <input value={edit @model}/></label>
      <label>"Launched on" <input type="date" disabled={@is_locked} value={edit @launched}/></label>
      <label>
        "Usual deposit in euros"
        <input inputmode="decimal" disabled={@is_locked} value={edit @deposit}/>
      </label>
      <label>
        "Fuel tank in litres" <input inputmode="numeric" disabled={@is_locked} value={edit @tank}/>
      </label>
      <label>
        "Euros a litre" <input inputmode="decimal" disabled={@is_locked} value={edit @fuel_price}/>
      </label>
    </div>
    children()
  </FormDialog>
}
