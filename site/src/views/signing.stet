// What signing a departure and signing a return have in common.
import widgets/dialog
import ../fleet
import ../rules/ink { Ink }
import ../rules/log { Signers }
import ../rules/survey { check_count }
import ../rules/yacht { Yacht }
import ./pad { Pad }

pub view Unfinished(id: Str, yacht: Yacht) {
  live left = check_count - yacht.sheet.checks_done()

  if @left > 0 {
    <div class="alert warning row unfinished">
      <span>
        "{@left.with_noun("check has", "checks have")} no answer yet. Whatever isn't examined can't be charged for."
      </span>
      <button class="small end" on.click={fleet.fill_in(id, it => it.sheet.skip_the_rest())}>
        "Mark the rest as not examined"
      </button>
    </div>
  }
}

pub view SigningDialog(
  title: Str,
  skipper: Str,
  problem: Text?,
  children: view(),
  on.sign: Signers,
  on.close,
) {
  var checker = fleet.checker
  var ink: Ink = []

  <dialog.AlertDialog aria-label={title} on.close={on.close()}>
    <form
      on.submit={on.sign(Signers { checker: @checker.trim(), skipper: skipper.trim(), ink: @ink })}
    >
      <h2>{title}</h2>
      children()
      <Pad ink={edit @ink}/>
      <label>"Checker's name" <input value={edit @checker}/></label>
      if problem is some(message) { <p class="alert danger" role="alert">{message}</p> }
      <footer>
        <button type="button" on.click={on.close()}>"Not yet"</button>
        <button class="primary">"Sign"</button>
      </footer>
    </form>
  </dialog.AlertDialog>
}
