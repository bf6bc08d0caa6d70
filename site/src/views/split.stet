// How the deposit divides, as a bar and in figures.
import ../rules/money { Amount }
import ../rules/statement { Settlement }
import ../rules/wording { euros }

pub view Split(settlement: Settlement) {
  <div class="split-deposit">
    <div class="bar" aria-hidden="true">
      <span class="charged" style.width="{percent(settlement, settlement.charged)}%"></span>
      <span class="held" style.width="{percent(settlement, settlement.held)}%"></span>
      <span class="refund" style.width="{percent(settlement, settlement.refund)}%"></span>
    </div>
    <dl>
      <div class="charged"><dt>"Charged"</dt><dd>{euros(settlement.charged)}</dd></div>
      <div class="held"><dt>"Held"</dt><dd>{euros(settlement.held)}</dd></div>
      <div class="refund"><dt>"Refund"</dt><dd>{euros(settlement.refund)}</dd></div>
      <div class="whole"><dt>"Deposit"</dt><dd>{euros(settlement.deposit)}</dd></div>
    </dl>
  </div>
}

fn percent(settlement: Settlement, part: Amount) -> F64 {
  if settlement.deposit == 0 {
    0.0
  } else {
    F64(part.units) * 100.0 / F64(settlement.deposit.units)
  }
}
