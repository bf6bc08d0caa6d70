// The screen for a later check: one card for each thing that the return couldn't examine.
import icons { Icon }
import router
import ../app { Layout, NotFound }
import ../fleet
import ../rules/comparison { Comparison }
import ../rules/expected { expected_later }
import ../rules/gear { GearId, Locker }
import ../rules/parts { Part }
import ../rules/survey { Field, Spot, Survey }
import ../rules/wording { full_date, level }
import ../rules/yacht { Yacht }
import ./addresses { statement_address, statement_position }
import ./condition { Grades }
import ./fuel { Levels }
import ./locker_parts { Counters, LockerStatus, OtherGear }
import ./paper { in_words }
import ./split { Split }

view LaterCheckScreen(id: Text, number: Int) at "/yachts/{id}/statements/{number}/check" in Layout {
  if fleet.yachts.get(id) is some(yacht) and statement_position(yacht, number) is some(position) {
    <LaterCheckForm id={id} yacht={yacht} position={position}/>
  } else {
    <NotFound what="statement"/>
  }
}

view LaterCheckForm(id: Str, yacht: Yacht, position: Size) {
  live left = yacht.left_to_check(position, fleet.date)
  live found = yacht.signable_later_sheet(position, fleet.date)
  live judged = yacht.last_return()

  statement = yacht.statements.get(position) else return

  <title>"Later check of {yacht.name}"</title>
  <header>
    <hgroup>
      <h1>"Later check of {yacht.name}"</h1>
      <p>"What couldn't be examined when {statement.skipper} handed her back."</p>
    </hgroup>
    <a class="button" href={statement_address(id, position)}>"Statement"</a>
  </header>
  if not @left.is_empty() and @judged is some(comparison) {
    <div class="stack later-check">
      <p class="muted">
        "Record what you can get at. The rest can wait for another visit, until {full_date(statement.last_day_to_check())} or her next departure."
      </p>
      if yacht.is_restocked_since_return() and @left.any(spot => spot is :locker(_)) {
        <p class="alert warning">
          "Gear has been put aboard since. Count only what the crew left."
        </p>
      }
      for spot in @left key spot {
        <section
          class="card stack"
          class.waiting={not @found.has_seen(spot)}
          id={card_id(spot)}
          aria-label={spot.label()}
          tabindex="-1"
        >
          <div class="row">
            <h2>{spot.label()}</h2>
            if @found.has_seen(spot) {
              <button
                class="small ghost end"
                aria-label="Leave {spot.label()} for another visit"
                on.click={take_back(id, spot)}
              >
                "Not this visit"
              </button>
            }
          </div>
          match spot {
            :part(part) => <PartCheck id={id} judged={comparison} found={@found} part={part}/>
            :locker(locker) => <LockerCheck
              id={id}
              judged={comparison}
              sheet={yacht.later_sheet}
              locker={locker}
              miscounts={yacht.later_miscounts(@found)}
            />
            :gauge => <GaugeCheck id={id} judged={comparison} found={@found}/>
          }
        </section>
      }
      <SignLaterCheck id={id} yacht={yacht} position={position} found={@found}/>
    </div>
  } else {
    <p class="alert" role="alert">
      "Nothing more can be recorded. Each thing is checked once, within seven days of the handback, and before it's repaired or she leaves again."
    </p>
  }
}

fn card_id(spot: Spot) -> HtmlName { "spot-{spot.label().replace(" ", "-")}" }

fn write(id: Str, change: fn(edit Survey)) {
  fleet.change(id, yacht => change(edit yacht.later_sheet))
}

fn take_back(id: Str, spot: Spot) {
  write(id, sheet => sheet.forget(spot))
  Window.focus(card_id(spot))
}

view PartCheck(id: Str, judged: Comparison, found: Survey, part: Part) {
  before = judged.grade_before(part).label

  <p class="muted">
    if judged.departure.grade(part) is none {
      "Not checked at departure."
    } else {
      "{before} before this charter."
    }
  </p>
  <Grades
    chosen={found.grade(part)}
    on.choose={write(id, sheet => sheet.parts[part] = :seen(value))}
  />
  if found.grade(part) is not none {
    <input
      aria-label="Note on {part.label}"
      placeholder="What and where, exactly?"
      value={found.notes.get(part) else ""}
      on.input={write(id, sheet => sheet.notes[part] = copy value)}
    />
  }
}

view LockerCheck(id: Str, judged: Comparison, sheet: Survey, locker: Locker, miscounts: [Field]) {
  live expected = expected_later(judged, locker)

  fn enter(gear_id: GearId, text: Str) {
    listed = copy @expected
    write(id, it => it.type_count(Field { locker, id: gear_id }, text, it.shown_in(locker, listed)))
  }

  fn confirm() {
    listed = copy @expected
    write(id, it => it.answer_locker(locker, :seen(it.shown_in(locker, listed))))
    Window.focus(card_id(:locker(locker)))
  }

  <Counters
    sheet={sheet}
    locker={locker}
    inventory={judged.terms.inventory}
    expected={@expected}
    on.type={enter(value.0, value.1)}
    on.enter={enter(value.0, value.1)}
  />
  <div class="pairs">
    <OtherGear
      inventory={judged.terms.inventory}
      locker={locker}
      shown={sheet.shown_in(locker, @expected)}
      on.find={enter(value, "1")}
    />
    <LockerStatus sheet={sheet} locker={locker} miscounts={miscounts} on.confirm={confirm()}/>
  </div>
}

view GaugeCheck(id: Str, judged: Comparison, found: Survey) {
  <p class="muted">
    if judged.departure.gauge() is some(then) {
      "{level(then)} at departure."
    } else {
      "Not read at departure."
    }
  </p>
  <Levels reading={found.gauge()} on.choose={write(id, sheet => sheet.fuel = :seen(value))}/>
}

view SignLaterCheck(id: Str, yacht: Yacht, position: Size, found: Survey) {
  var checker = fleet.checker
  var problem: Text? = none
  live after = yacht.statement_after_later_check(position, fleet.date, "")

  fn sign() {
    fleet.sign_later_check(id, position, found, copy @checker.trim()) catch refusal {
      @problem = refusal.message()
      return
    }

    router.replace(statement_address(id, position))
  }

  <form class="card stack" on.submit={sign()}>
    <h2>"Once it's signed"</h2>
    if not yacht.later_miscounts(found).is_empty() {
      <p class="muted">"That depends on a count that's still to be put right."</p>
    } else if @after is some(statement) {
      if statement.follow_ups.last()?.act is some(:check(report)) {
        for at, outcome in report.outcomes key at { <p class="outcome">{in_words(outcome)}</p> }
      }
      <Split settlement={statement.settlement()}/>
    }
    <label>"Checker's name" <input value={edit @checker}/></label>
    if @problem is some(message) { <p class="alert danger" role="alert">{message}</p> }
    <small class="muted">"Nothing counts until you sign, and then it can't be changed."</small>
    <button class="primary"><Icon name={icons.pen_line}/>"Sign the check"</button>
  </form>
}
