// What signing a departure and signing a return have in common.
import ../fleet
import ../rules/ink { Ink }
import ../rules/log { Signers }
import ../rules/survey { check_count }
import ../rules/yacht { Yacht }
import ./form_dialog { FormDialog }
import ./pad { Pad }

pub view Unfinished(id: Str, yacht: Yacht) {
  live left = check_count - yacht.sheet.checks_done()

  if @left > 0 {
    <div class="alert warning row unfinished">
      <span>
        "{@left.with_noun("check has", "checks have")} no answer yet. Whatever isn't examined can't be charged for"
        if yacht.is_on_charter() { ", unless money is held for a later check." } else { "." }
      </span>
      <button class="small end" on.click={fleet.fill_in(id, it => it.sheet.skip_the_rest())}>
        "Mark the rest as not examined"
      </button>
    </div>
  }
}

pub view SigningDialog(
  title: Str,
  skipper: Str,
  problem: Text?,
  children: view(),
  on.sign: Signers,
  on.close,
) {
  var checker = fleet.checker
  var ink: Ink = []

  fn sign() {
    on.sign(Signers { checker: @checker.trim(), skipper: skipper.trim(), ink: @ink })
  }

  <FormDialog
    title={title}
    accept="Sign"
    problem={problem}
    on.accept={sign()}
    on.close={on.close()}
  >
    children()
    <Pad ink={edit @ink}/>
    <label>"Checker's name" <input value={edit @checker}/></label>
  </FormDialog>
}
