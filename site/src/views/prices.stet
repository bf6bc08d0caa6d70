// What damage to each part costs, before age is taken off.
import fields
import time
import extra/data_table
import widgets/toasts
import ../fleet
import ../rules/log { fitted_on }
import ../rules/money { Euros, Price, age_in_months, share_left, share_of }
import ../rules/parts { Grade, Part }
import ../rules/refit { set_part_price }
import ../rules/wording { euros, full_date }
import ../rules/yacht { Yacht }

data Row {
  part: Part,
  name: Text,
  fitted: time.Date,
  light: Euros,
  moderate: Euros,
  severe: Price,
  share: Int,
}

Row is fields.Fields

pub view Prices(id: Str, yacht: Yacht) {
  var today = fleet.today()
  live rows = Part.all.map(part => row_for(yacht, part, @today))
  live columns = [
    data_table.column("name", "Part"),
    data_table.column("fitted", "Fitted"),
    data_table.column("light", "Light"),
    data_table.column("moderate", "Moderate"),
    data_table.column("severe", "Severe"),
    data_table.column("share", "Share charged today"),
  ]
  live table = data_table.table(@rows, row => row.part.name, @columns, is_paged: false)

  fn set_price(part: Part, price: Price) {
    fleet.change(id, it => set_part_price(edit it, part, price)) catch refusal {
      toasts.show(refusal.message(), kind: :error)
    }
  }

  <div class="card stack">
    <p class="muted">
      "Set the price of severe damage, in euros. Light damage is {Grade.light.share}% of that, and moderate {Grade.moderate.share}%. The crew pays the share that's left after the part's age."
    </p>
    <data_table.Table table={@table} label="Prices">
      view cell(row, field) {
        match field {
          "fitted" => "{full_date(row.fitted)}"
          "light" => "{euros(row.light)}"
          "moderate" => "{euros(row.moderate)}"
          "severe" => {
            <input
              class="price"
              inputmode="decimal"
              aria-label="Price of {row.name}"
              disabled={yacht.is_on_charter()}
              value={row.severe}
              on.change={set_price(row.part, value)}
            />
          }
          "share" => "{row.share}%"
          else => "{row.name}"
        }
      }
    </data_table.Table>
  </div>
}

fn row_for(yacht: Yacht, part: Part, today: time.Date) -> Row {
  price = yacht.terms.price_of(part)
  fitted = fitted_on(yacht.log, part, yacht.terms.launched)
  Row {
    part,
    name: part.label,
    fitted,
    light: share_of(price, Grade.light.share),
    moderate: share_of(price, Grade.moderate.share),
    severe: price,
    share: share_left(age_in_months(fitted, today), part.life),
  }
}
