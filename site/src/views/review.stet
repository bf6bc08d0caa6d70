// The last step of a return: the skipper reads the statement, and can object to any charge.
import ../fleet
import ../rules/statement { Line, Statement }
import ../rules/survey { check_count }
import ../rules/yacht { Yacht }
import ./paper { Paper }

pub view Review(id: Str, yacht: Yacht, draft: Statement) {
  <div class="stack">
    <Unfinished id={id} yacht={yacht}/>
    <Paper yacht={yacht} statement={draft} lists_unexamined={yacht.sheet.is_complete()}>
      view response(_, line) { <Objecting id={id} line={line}/> }

      <label>
        "Anything else that the skipper wants on record"
        <textarea
          value={yacht.charter?.remarks else ""}
          on.input={fleet.fill_in(id, it => it.set_remarks(value))}
        ></textarea>
      </label>
    </Paper>
  </div>
}

pub view Unfinished(id: Str, yacht: Yacht) {
  live left = check_count - yacht.sheet.checks_done()

  if @left > 0 {
    <div class="alert warning row unfinished">
      <span>
        "{@left.with_noun("check has", "checks have")} no answer yet. Whatever isn't examined can't be charged for."
      </span>
      <button class="small end" on.click={fleet.fill_in(id, it => it.sheet.skip_the_rest())}>
        "Mark the rest as not examined"
      </button>
    </div>
  }
}

// The money is held from the moment that the skipper objects, whether or not they say why.
view Objecting(id: Str, line: Line) {
  var has_just_objected = false

  fn set(text: Str?) {
    subject = line.finding.subject
    fleet.fill_in(id, it => it.object(subject, text))
  }

  if line.objection is some(objection) {
    <button
      class="small respond"
      aria-label="Withdraw the objection to {line.title}"
      on.click={set(none)}
    >
      "Withdraw"
    </button>
    <label class="objection">
      "The skipper's objection"
      <textarea
        aria-label="Objection to {line.title}"
        autofocus={@has_just_objected}
        value={objection.text}
        on.input={set(value)}
      ></textarea>
    </label>
  } else if line.finding.amount() > 0 {
    <button
      class="small respond"
      aria-label="Object to {line.title}"
      on.click={
        set("")
        @has_just_objected = true
      }
    >
      "Object"
    </button>
  }
}
