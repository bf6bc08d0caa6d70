// Releasing a hold by hand, and the warnings about what else releases one.
import ../fleet
import ../rules/finding { Subject }
import ../rules/parts { Part }
import ../rules/statement { Hold }
import ../rules/wording { euros }
import ../rules/yacht { Yacht }
import ./form_dialog { FormDialog }

// `only` is the part that's being repaired. A departure releases every hold.
pub view ReleaseWarning(yacht: Yacht, only: Subject? = none) {
  statement = yacht.statements.last() else return
  ended = statement.holds.filter(hold => hold.is_ended_by(only))

  if not ended.is_empty() {
    <p class="alert warning releases" role="status">
      "This releases {euros(statement.freed_by(only))} to {statement.skipper}. Nothing can then be claimed for: {ended.map(hold => "{hold.title} ({euros(hold.amount)} hold)").join(", ")}."
    </p>
  }
}

// Taking a repair back doesn't bring back the hold that it released.
pub view StaysReleased(yacht: Yacht, part: Part) {
  statement = yacht.statements.last() else return

  for at, follow_up in statement.follow_ups key at {
    if follow_up.act is :release(it) and it.cause == :repair and it.title == part.label {
      <p class="alert warning releases" role="status">
        "The {euros(it.amount)} hold for {it.title} stays released, since {statement.skipper}'s refund can't fall. Nothing can be claimed for it."
      </p>
    }
  }
}

pub view ReleaseHold(id: Str, statement: Size, hold: Hold) {
  var is_releasing = false

  <button
    class="small respond no-print"
    aria-label="Release {hold.title}"
    on.click={@is_releasing = true}
  >
    "Release"
  </button>
  if @is_releasing {
    <Form id={id} statement={statement} hold={hold} on.close={@is_releasing = false}/>
  }
}

// The form goes with its hold.
view Form(id: Str, statement: Size, hold: Hold, on.close) {
  var released_by = ""
  var problem: Text? = none

  fn save() {
    (today, subject, name) = (fleet.today(), hold.subject, copy @released_by.trim())
    fleet.change(
      id,
      yacht => yacht.release_by_hand(today, statement, subject, name),
    ) catch refusal {
      @problem = refusal.message()
    }
  }

  <FormDialog
    title="Release the hold: {hold.title}"
    accept="Release it"
    problem={@problem}
    on.accept={save()}
    on.close={on.close()}
  >
    <p>
      "This ends the {euros(hold.amount)} hold for good. The check can still be made, but nothing can be claimed."
    </p>
    <label>"Released by" <input value={edit @released_by}/></label>
  </FormDialog>
}
