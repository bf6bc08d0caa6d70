// What signing a departure and signing a return have in common.
import widgets/dialog
import ../fleet
import ../rules/survey { check_count }
import ../rules/yacht { Yacht }

pub view Unfinished(id: Str, yacht: Yacht) {
  live left = check_count - yacht.sheet.checks_done()

  if @left > 0 {
    <div class="alert warning row unfinished">
      <span>
        "{@left.with_noun("check has", "checks have")} no answer yet. Whatever isn't examined can't be charged for."
      </span>
      <button class="small end" on.click={fleet.fill_in(id, it => it.sheet.skip_the_rest())}>
        "Mark the rest as not examined"
      </button>
    </div>
  }
}

// `on.sign` is given the checker's name.
pub view SigningDialog(title: Str, problem: Text?, children: view(), on.sign: Text, on.close) {
  var checker = fleet.checker

  <dialog.AlertDialog aria-label={title} on.close={on.close()}>
    <form on.submit={on.sign(@checker.trim())}>
      <h2>{title}</h2>
      children()
      <label>"Checker's name" <input value={edit @checker}/></label>
      if problem is some(message) { <p class="alert danger" role="alert">{message}</p> }
      <footer>
        <button type="button" on.click={on.close()}>"Not yet"</button>
        <button class="primary">"Sign"</button>
      </footer>
    </form>
  </dialog.AlertDialog>
}
