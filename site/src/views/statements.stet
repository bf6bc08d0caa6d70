// Every signed statement in the fleet, and the money that's still held.
import fields
import time
import extra/data_table { DataTable }
import ../app { Layout }
import ../fleet
import ../rules/money { Amount }
import ../rules/wording { euros, full_date, short_date }
import ../rules/yacht { Yacht }
import ./addresses { statement_address }

data Row {
  yacht_id: Text,
  position: Size,
  skipper: Text,
  yacht: Text,
  returned_on: time.Date,
  is_open: Bool,
  status: Text,
  charged: Amount,
  held: Amount,
  awaiting: Amount,
  check_by: time.Date?,
  refund: Amount,
}

Row is fields.Fields

table status(is_disputed: Bool, is_awaiting: Bool) -> Str {
  false | false => "Settled"
  false | true  => "Awaiting a check"
  true  | false => "In dispute"
  true  | true  => "In dispute, and awaiting a check"
}

fn rows_for(yacht_id: Str, yacht: Yacht) -> List<Row> {
  var rows = List<Row>()
  for position, statement in yacht.statements {
    settlement = statement.settlement()
    rows.push(Row {
      yacht_id,
      position,
      skipper: statement.skipper,
      yacht: yacht.name,
      returned_on: statement.returned_on,
      is_open: statement.has_open_dispute() or statement.has_open_hold(),
      status: status(statement.has_open_dispute(), statement.has_open_hold()),
      charged: settlement.charged,
      held: settlement.held,
      awaiting: settlement.awaiting,
      check_by: if statement.has_open_hold() { statement.last_day_to_check() } else { none },
      refund: settlement.refund,
    })
  }

  rows
}

view Statements() at "/statements" in Layout {
  live rows = fleet.yachts.map((id, yacht) => rows_for(id, yacht)).flat_map(it => it)
  live columns = [
    data_table.column("skipper", "Skipper"),
    data_table.column("yacht", "Yacht", filter: true),
    data_table.column("returned_on", "Returned"),
    data_table.column("status", "Status", filter: true),
    data_table.column("charged", "Charged"),
    data_table.column("held", "Held"),
    data_table.column("refund", "Refund"),
  ]
  live table = data_table.table(
    @rows,
    row => "{row.yacht_id}/{row.position}",
    @columns,
    default_sort: "-returned_on",
  )

  <title>"Statements"</title>
  <header><h1>"Statements"</h1></header>
  <dl class="stats">
    <div><dt>"Charged in all"</dt><dd>{euros(@rows.sum(row => row.charged))}</dd></div>
    <div><dt>"Held in dispute"</dt><dd>{euros(@rows.sum(row => row.held - row.awaiting))}</dd></div>
    if @rows.any(row => row.check_by is not none) {
      <div><dt>"Awaiting a check"</dt><dd>{euros(@rows.sum(row => row.awaiting))}</dd></div>
    }
    <div><dt>"Refunded"</dt><dd>{euros(@rows.sum(row => row.refund))}</dd></div>
  </dl>
  <div class="card">
    <DataTable table={@table} label="Statements" empty="No yacht has been handed back yet.">
      view cell(row, field) {
        match field {
          "skipper" => <a class="row-link" href={statement_address(row.yacht_id, row.position)}>
            {row.skipper}
          </a>
          "returned_on" => "{full_date(row.returned_on)}"
          "status" => <span class="badge" class.warning={row.is_open}>{row.status}</span>
          "charged" => "{euros(row.charged)}"
          "held" => {
            <span>
              "{euros(row.held)}"
              if row.check_by is some(day) {
                <br/>
                <small class="muted">
                  "{euros(row.awaiting)} awaits a check by {short_date(day)}"
                </small>
              }
            </span>
          }
          "refund" => "{euros(row.refund)}"
          else => "{row.yacht}"
        }
      }
    </DataTable>
  </div>
}
