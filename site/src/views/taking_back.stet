// Takes back a repair that was logged by mistake.
import ../fleet
import ../rules/log { Repair }
import ../rules/yacht { Yacht }
import ./form_dialog { FormDialog }
import ./releasing { StaysReleased }

// `at` is the repair's place in her log.
pub view TakeBackForm(id: Str, yacht: Yacht, at: Size, repair: Repair, on.close) {
  var reason = ""
  var taken_back_by = ""
  var problem: Text? = none

  fn save() {
    (today, why, name) = (fleet.today(), copy @reason.trim(), copy @taken_back_by.trim())
    fleet.change(id, yacht => yacht.take_back(today, at, repair, why, name)) catch refusal {
      @problem = refusal.message()
      return
    }

    on.close()
  }

  <FormDialog
    title="Take back the repair: {repair.part.label}"
    accept="Take it back"
    problem={@problem}
    on.accept={save()}
    on.close={on.close()}
  >
    <p>
      "It stays in {yacht.name}'s log, marked as taken back, and no longer counts. Any other repair still does."
    </p>
    <StaysReleased yacht={yacht} part={repair.part}/>
    <label>"Reason" <input value={edit @reason}/></label>
    <label>"Taken back by" <input value={edit @taken_back_by}/></label>
  </FormDialog>
}
