// At a return's review: holding money against what couldn't be examined.
import ../fleet
import ../rules/holds { hold_limit, offers }
import ../rules/money { Amount }
import ../rules/statement { Hold, Statement }
import ../rules/wording { euros }
import ../rules/yacht { Yacht }
import ./form_dialog { FormDialog }

pub view Offers(yacht: Yacht, draft: Statement, on.choose: Hold) {
  comparison = yacht.comparison() else return
  untaken =
    offers(comparison).filter(offer => not draft.holds.any(it => it.subject == offer.subject))

  if not untaken.is_empty() {
    <section class="offers no-print">
      <h3>"Hold money for a later check?"</h3>
      <p class="muted">
        "If nothing is held, nothing can be claimed for these, whatever is found."
      </p>
      for offer in untaken key offer.subject {
        <div class="offer">
          <span>
            <strong>{offer.title}</strong><span class="muted">" up to {euros(offer.amount)}"</span>
          </span>
          <button
            class="small"
            aria-label="Hold money for {offer.title}"
            on.click={on.choose(offer)}
          >
            "Hold"
          </button>
        </div>
      }
    </section>
  }
}

pub view HoldButtons(id: Str, hold: Hold, on.change) {
  fn drop() {
    subject = hold.subject
    fleet.fill_in(id, it => it.drop_hold(subject))
  }

  <div class="row respond no-print">
    <button class="small" aria-label="Change the hold for {hold.title}" on.click={on.change()}>
      "Change"
    </button>
    <button class="small" aria-label="Drop the hold for {hold.title}" on.click={drop()}>
      "Drop"
    </button>
  </div>
}

// The form starts with `hold`'s amount.
pub view HoldForm(id: Str, yacht: Yacht, hold: Hold, on.close) {
  var entered: Amount? = hold.amount
  var problem: Text? = none

  fn save() {
    amount = @entered else {
      @problem = "Enter the amount to hold."
      return
    }

    subject = hold.subject
    fleet.change(id, it => it.hold(subject, amount)) catch refusal {
      @problem = refusal.message()
      return
    }

    on.close()
  }

  comparison = yacht.comparison() else return

  <FormDialog
    title="Hold money: {hold.title}"
    accept="Hold it"
    problem={@problem}
    on.accept={save()}
    on.close={on.close()}
  >
    <p>
      "The worst finding would cost this crew {euros(hold_limit(comparison, hold.subject))}. A later check can claim no more than is held."
    </p>
    <label>"Euros to hold" <input inputmode="decimal" value={edit @entered}/></label>
  </FormDialog>
}
