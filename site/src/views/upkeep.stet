// What's wrong with a yacht according to her log, and the forms for putting it right.
import icons { Icon }
import ../fleet
import ../rules/gear { GearId, Quantity }
import ../rules/log { Repair, worst_on_record }
import ../rules/parts { Part }
import ../rules/stock { count_to_list, unfound_gear }
import ../rules/wording { not_found }
import ../rules/yacht { Yacht }
import ./drawing { Drawing, Legend }
import ./form_dialog { FormDialog }
import ./releasing { ReleaseWarning }
import ./tones { standing_tones }
import ./trail { Trail }

type Job = repair(Part) | restock(id: GearId, short_by: Int)

pub view Upkeep(id: Str, yacht: Yacht) {
  var job: Job? = none
  live damaged = Part.all.filter(part => worst_on_record(yacht.log, part).is_damage())
  live short = yacht.terms.inventory
    .map((gear_id, gear) => (gear_id, gear, count_to_list(yacht.log, gear_id, gear)))
    .filter(((_, gear, aboard)) => aboard < gear.quantity)
  live unfound = unfound_gear(yacht.log, yacht.terms.inventory)
  live is_locked = yacht.is_on_charter()

  <div class="beside">
    <figure>
      <Drawing tones={standing_tones(yacht)} on.pick={if not @is_locked { @job = :repair(value) }}/>
      <Legend entries={[(:clear, "Sound or worn"), (:noted, "Damage on record")]}/>
    </figure>
    <section class="card stack">
      <h2>"To put right"</h2>
      if @damaged.is_empty() and @short.is_empty() {
        <p>"Her log shows no damage, and no gear short."</p>
      } else {
        <p class="muted">
          "Until it's logged as put right, no later crew can be charged for any of this."
        </p>
      }
      for part in @damaged {
        <div class="job">
          <strong>
            "{part.label}: {worst_on_record(yacht.log, part).label.lower_ascii()} damage"
          </strong>
          <button
            class="small"
            aria-label="Repair {part.label}"
            disabled={@is_locked}
            on.click={@job = :repair(part)}
          >
            "Repair"
          </button>
          <Trail log={yacht.log} part={part}/>
        </div>
      }
      for (gear_id, gear, aboard) in @short key gear_id {
        <div class="job">
          <strong>"{gear.name}: {aboard} of {gear.quantity}"</strong>
          <button
            class="small"
            aria-label="Restock {gear.name}"
            disabled={@is_locked}
            on.click={@job = :restock(gear_id, gear.quantity - aboard)}
          >
            "Restock"
          </button>
          if @unfound.get(gear_id) is some(count) {
            <small class="muted">
              "{not_found(count)}, and may be in a locker that stayed shut. But a crew answers for any that their departure counts."
            </small>
          }
        </div>
      }
      <button disabled={@is_locked} on.click={@job = :repair(:mainsail)}>
        <Icon name={icons.wrench}/>"Log other work"
      </button>
    </section>
  </div>
  match @job {
    some(:repair(part)) => <RepairForm
      id={id}
      yacht={yacht}
      first_choice={part}
      on.close={@job = none}
    />
    some(:restock(gear_id, short_by)) => <RestockForm
      id={id}
      gear_id={gear_id}
      short_by={short_by}
      on.close={@job = none}
    />
    none => {}
  }
}

view RepairForm(id: Str, yacht: Yacht, first_choice: Part, on.close) {
  var part = first_choice
  var is_renewal = false
  var note = ""
  var problem: Text? = none

  fn save() {
    (today, repair) =
      (fleet.today(), Repair { part: @part, is_renewal: @is_renewal, note: @note.trim() })
    fleet.change(id, yacht => yacht.repair(today, repair)) catch refusal {
      @problem = refusal.message()
      return
    }

    on.close()
  }

  <FormDialog
    title="Log a repair"
    accept="Log it"
    problem={@problem}
    on.accept={save()}
    on.close={on.close()}
  >
    <p class="muted">
      "The part counts as sound from now on, so log only a repair that's complete."
    </p>
    <label>
      "Part"
      <select value={edit @part}>
        for choice in Part.all { <option value={choice.name}>{choice.label}</option> }
      </select>
    </label>
    <ReleaseWarning yacht={yacht} only={:part(@part)}/>
    <label>"What was done" <input value={edit @note}/></label>
    <label>
      <input type="checkbox" checked={edit @is_renewal}/>
      "Replaced with new, so its age starts again"
    </label>
  </FormDialog>
}

view RestockForm(id: Str, gear_id: GearId, short_by: Int, on.close) {
  var count = Quantity.of(short_by)
  var problem: Text? = none

  fn save() {
    today = fleet.today()
    added = @count else {
      @problem = "Enter how many were put aboard."
      return
    }

    fleet.change(id, yacht => yacht.restock(today, gear_id, added)) catch refusal {
      @problem = refusal.message()
      return
    }

    on.close()
  }

  <FormDialog
    title="Log a restock"
    accept="Log it"
    problem={@problem}
    on.accept={save()}
    on.close={on.close()}
  >
    <label>"How many were put aboard?" <input inputmode="numeric" value={edit @count}/></label>
  </FormDialog>
}
