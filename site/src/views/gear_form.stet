// Adds a line to the inventory, or changes one.
import time
import widgets/dialog
import ../fleet
import ../rules/gear { Gear, GearId, Locker, Quantity }
import ../rules/money { Price, Years }
import ../rules/refit { add_gear, change_gear, remove_gear }
import ../rules/shortages { line_to_bring_back }
import ../rules/yacht { Yacht }
import ./form_dialog { FormDialog }

pub view GearForm(id: Str, yacht: Yacht, gear_id: GearId?, gear: Gear, on.close) {
  var name = gear.name
  var quantity: Quantity? = gear.quantity
  var home = gear.home
  var is_bulky = gear.is_bulky
  var price: Price? = if gear_id is none { none } else { gear.price }
  var bought: time.Date? = gear.bought
  var life: Years? = gear.life
  var problem: Text? = none

  fn entered() -> Gear? {
    if @name.is_blank() { return none }
    Gear {
      name: @name.trim(),
      quantity: try @quantity,
      home: @home,
      is_bulky: @is_bulky,
      price: try @price,
      bought: try @bought,
      life: try @life,
    }
  }

  fn save() {
    today = fleet.today()
    new_gear = entered() else {
      @problem = "Fill in every field."
      return
    }

    if new_gear.bought > today {
      @problem = "It can't have been bought in the future."
      return
    }

    fleet.change(id, yacht => if gear_id is some(known) {
      change_gear(edit yacht, today, known, new_gear)
    } else {
      add_gear(edit yacht, today, new_gear)
    }) catch refusal {
      @problem = refusal.message()
      return
    }

    on.close()
  }

  action remove(known: GearId) {
    skip if running

    if await dialog.confirm(
      "Take “{gear.name}” off the inventory?",
      accept: "Remove",
      is_destructive: true,
    ) {
      fleet.change(id, yacht => remove_gear(edit yacht, known)) catch refusal {
        @problem = refusal.message()
      }
    }
  }

  <FormDialog
    title={if gear_id is none { "Add gear" } else { "Edit gear" }}
    accept="Save"
    problem={@problem}
    on.accept={save()}
    on.close={on.close()}
  >
    <label>"Name" <input value={edit @name}/></label>
    <div class="pairs">
      <label>"How many" <input inputmode="numeric" value={edit @quantity}/></label>
      <label>"Euros each, new" <input inputmode="decimal" value={edit @price}/></label>
      <label>"Bought on" <input type="date" value={edit @bought}/></label>
      <label>"Life in years" <input inputmode="numeric" value={edit @life}/></label>
    </div>
    if gear_id is none {
      <Adding yacht={yacht} name={@name}/>
    } else if @quantity is some(wanted) and wanted > gear.quantity {
      <p class="muted">
        "The extra pieces are logged as put aboard, unless some are already short, weren't found or await a later check. Then log a restock."
      </p>
    }
    <label>
      "Where it's kept"
      <select value={edit @home}>
        for locker in Locker.all { <option value={locker.name}>{locker.label}</option> }
      </select>
    </label>
    <label>
      <input type="checkbox" checked={edit @is_bulky}/>"Too bulky for a drawer or the chart table"
    </label>
    if gear_id is some(known) {
      <button type="button" class="link danger" on.click={remove(known)}>
        "Take it off the inventory"
      </button>
    }
  </FormDialog>
}

// Says what adding gear of this name will do to her log.
view Adding(yacht: Yacht, name: Str) {
  <div role="status">
    match line_to_bring_back(yacht, fleet.date, name)?.lack {
      some(:awaits_check) => <p class="alert warning">
        "Some of this wasn't found at her return, and a later check is still open. So it comes back as it was, and nothing is logged as put aboard."
      </p>
      some(:unfound) => <p class="alert warning">
        "Some of this wasn't found when it was last looked for. So it comes back as it was, and nothing is logged as put aboard."
      </p>
      some(:short(aboard)) => <p class="alert warning">
        "This was short when it was taken off, so it comes back with {aboard} aboard. Nothing is logged as put aboard, and it stays short until a restock is logged."
      </p>
      none => <p class="muted">
        "These are logged as put aboard, so a crew can be charged for them."
      </p>
    }
  </div>
}
