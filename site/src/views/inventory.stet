// A yacht's inventory, and what the loss of each piece would cost today.
import fields
import icons { Icon }
import time
import extra/data_table
import ../fleet
import ../rules/gear { Gear, GearId }
import ../rules/money { Euros, age_in_months, share_left, share_of }
import ../rules/stock { count_to_list }
import ../rules/wording { euros, full_date }
import ../rules/yacht { Yacht }
import ./gear_form { GearForm }

data Row {
  id: GearId,
  name: Text,
  home: Text,
  aboard: Int,
  quantity: Int,
  bought: time.Date,
  price: Euros,
  worth: Euros,
}

Row is fields.Fields

type Editing = new | existing(GearId)

pub view Inventory(id: Str, yacht: Yacht) {
  var today = fleet.today()
  var editing: Editing? = none
  live rows = yacht.terms.inventory.map((gear_id, gear) => row_for(yacht, gear_id, gear, @today))
  live columns = [
    data_table.column("name", "Gear"),
    data_table.column("home", "Kept in", width: 220),
    data_table.column("aboard", "Aboard"),
    data_table.column("bought", "Bought"),
    data_table.column("price", "Each, new"),
    data_table.column("worth", "Each, today"),
    data_table.actions_column("Edit"),
  ]
  live table = data_table.table(@rows, row => "{row.id}", @columns, is_paged: false)

  <div class="card stack">
    <div class="row">
      <p class="muted">"Gear loses value evenly over its life, down to a fifth of its price."</p>
      <button class="end" disabled={yacht.is_on_charter()} on.click={@editing = :new}>
        <Icon name={icons.plus}/>"Add gear"
      </button>
    </div>
    <data_table.Table table={@table} label="Inventory" empty="She has no gear listed.">
      view cell(row, field) {
        match field {
          "aboard" => "{row.aboard} of {row.quantity}"
          "bought" => "{full_date(row.bought)}"
          "price" => "{euros(row.price)}"
          "worth" => "{euros(row.worth)}"
          "actions" => {
            <button
              class="icon ghost small"
              aria-label="Edit {row.name}"
              disabled={yacht.is_on_charter()}
              on.click={@editing = :existing(row.id)}
            >
              <Icon name={icons.pencil}/>
            </button>
          }
          else => "{@table.cell_text(row, field)}"
        }
      }
    </data_table.Table>
  </div>
  match @editing {
    some(:new) => <GearForm
      id={id}
      yacht={yacht}
      gear_id={none}
      gear={blank_gear(@today)}
      on.close={@editing = none}
    />
    some(:existing(gear_id)) if yacht.terms.inventory.get(gear_id) is some(gear) => {
      <GearForm id={id} yacht={yacht} gear_id={gear_id} gear={gear} on.close={@editing = none}/>
    }
    else => {}
  }
}

fn row_for(yacht: Yacht, id: GearId, gear: Gear, today: time.Date) -> Row {
  Row {
    id,
    name: gear.name,
    home: gear.home.label,
    aboard: count_to_list(yacht.log, id, gear),
    quantity: gear.quantity,
    bought: gear.bought,
    price: gear.price,
    worth: share_of(gear.price, share_left(age_in_months(gear.bought, today), gear.life)),
  }
}

fn blank_gear(today: time.Date) -> Gear {
  Gear { name: "", quantity: 1, home: :on_deck, is_bulky: false, price: 0, bought: today, life: 5 }
}
