// The last step of a departure: the next skipper signs for her as she is.
import icons { Icon }
import router
import widgets/toasts
import ../fleet
import ../rules/log { Signers }
import ../rules/money { Price }
import ../rules/stock { unfound_gear }
import ../rules/wording { euros }
import ../rules/yacht { Yacht }
import ./addresses { later_check_address }
import ./drawing { Drawing }
import ./releasing { ReleaseWarning }
import ./signing { Blockers, SigningDialog }
import ./summary { Summary, unfound_lines }
import ./tones { sheet_tones }

// What her last return left open, above each step of a departure.
pub view LeftOpen(id: Str, yacht: Yacht) {
  live unfound = unfound_gear(yacht.log, yacht.terms.inventory)

  <UnsignedLaterCheck id={id} yacht={yacht}/>
  if not @unfound.is_empty() {
    <div class="alert warning unfound">
      <span>
        <strong>"{unfound_lines(yacht.terms.inventory, @unfound).join(". ")}."</strong>
        " Such gear isn't listed as aboard. If you count it, this crew answers for it."
      </span>
    </div>
  }
}

view UnsignedLaterCheck(id: Str, yacht: Yacht) {
  if yacht.has_unsigned_later_check(fleet.date) {
    <div class="alert warning row">
      <span>
        "A later check has answers that aren't signed. Sign them, or leave them for another visit, before she's signed out."
      </span>
      <a class="button end" href={later_check_address(id, yacht.statements.size - 1)}>
        "Go to the later check"
      </a>
    </div>
  }
}

pub view Departure(id: Str, yacht: Yacht) {
  var is_signing = false
  live blockers = yacht.departure_blockers(fleet.date)
  live unfound = unfound_gear(yacht.log, yacht.terms.inventory)

  <div class="beside">
    <figure><Drawing tones={sheet_tones(yacht)}/></figure>
    <div class="stack">
      <Blockers id={id} yacht={yacht} blockers={@blockers}/>
      <section class="card stack">
        <h2>"As she leaves"</h2>
        <p class="muted">
          "Her crew can be charged only for what was examined, and comes back worse than it's graded here."
        </p>
        <Summary survey={yacht.sheet} inventory={yacht.terms.inventory} unfound={@unfound}/>
        <button class="primary" disabled={not @blockers.is_empty()} on.click={@is_signing = true}>
          <Icon name={icons.pen_line}/>"Sign her out"
        </button>
      </section>
    </div>
  </div>
  if @is_signing {
    <SignOut id={id} yacht={yacht} on.close={@is_signing = false}/>
  }
}

view SignOut(id: Str, yacht: Yacht, on.close) {
  // What's signed is the sheet as it was when the dialog opened.
  var shown = yacht.sheet
  var skipper = ""
  var deposit: Price? = yacht.terms.deposit
  var problem: Text? = none

  fn sign(signers: Signers) {
    amount = @deposit else {
      @problem = "Enter the deposit that was paid."
      return
    }

    fleet.sign_out(id, @shown, signers, amount) catch refusal {
      @problem = refusal.message()
      return
    }

    toasts.show("{yacht.name} is signed out, on a deposit of {euros(amount)}.", kind: :success)
    router.replace("/")
  }

  <SigningDialog
    title="Sign {yacht.name} out"
    skipper={@skipper}
    problem={@problem}
    on.sign={sign(value)}
    on.close={on.close()}
  >
    <UnsignedLaterCheck id={id} yacht={yacht}/>
    <ReleaseWarning yacht={yacht}/>
    <label>"Skipper's name" <input value={edit @skipper}/></label>
    <label>"Deposit in euros" <input inputmode="decimal" value={edit @deposit}/></label>
  </SigningDialog>
}
