// The screen for an inspection, whether it's a departure or a return.
import icons { Icon }
import widgets/tabs
import ../app { Layout, NotFound }
import ../fleet
import ../rules/gear { Locker }
import ../rules/parts { Part }
import ../rules/wording { short_date }
import ../rules/yacht { Yacht }
import ./condition { Condition }
import ./departure { Departure, LeftOpen }
import ./fuel { Fuel }
import ./hour { Hour }
import ./lockers { Lockers }
import ./review { Review }
import ./split { Split }

table Step  | label: Str {
  condition | "Condition"
  lockers   | "Gear"
  fuel      | "Fuel"
  signing   | "Review"
}

view Check(id: Text, edit step: Step = :condition) at "/yachts/{id}/check" in Layout {
  if fleet.yachts.get(id) is some(yacht) {
    // The key starts the screen afresh if another tab signs this inspection.
    <Inspection key={yacht.is_on_charter()} id={id} yacht={yacht} step={edit @step}/>
  } else {
    <NotFound what="yacht"/>
  }
}

view Inspection(id: Str, yacht: Yacht, edit step: Step) {
  live draft = yacht.draft(fleet.date)

  fn go_to(next: Step) {
    @step = next
    Window.scroll_to("inspection")
  }

  <title>"Checking {yacht.name}"</title>
  <header id="inspection" class="no-print">
    <hgroup>
      <h1>{yacht.name}</h1>
      <p>
        "{occasion(yacht)} "
        if yacht.charter?.started is some(started) { <Hour started={started}/> }
      </p>
    </hgroup>
    if @step != :signing and @draft is some(statement) {
      <Split settlement={statement.settlement()}/>
    } else if not yacht.is_on_charter() {
      <a class="button" href="/yachts/{id}">"Logbook and repairs"</a>
    }
  </header>
  if not yacht.is_on_charter() { <LeftOpen id={id} yacht={yacht}/> }
  <tabs.Tabs
    id="steps"
    class="no-print"
    aria-label="Steps"
    items={Step.all}
    selected={@step}
    on.select={@step = value}
  >
    view label(tab) {
      {tab.label}
      if progress(yacht, tab) is some((done, all)) {
        <span class="badge" class.success={done == all}>"{done}/{all}"</span>
      }
    }
  </tabs.Tabs>
  <tabs.Panel id="steps">
    match @step {
      :condition => <Condition id={id} yacht={yacht}/>
      :lockers => <Lockers id={id} yacht={yacht}/>
      :fuel => <Fuel id={id} yacht={yacht}/>
      :signing if @draft is some(statement) => <Review id={id} yacht={yacht} draft={statement}/>
      :signing => <Departure id={id} yacht={yacht}/>
    }
  </tabs.Panel>
  if Step.all.get(Int(@step) + 1) is some(next) {
    <div class="row">
      <button class="primary end" on.click={go_to(next)}>
        "Next: {next.label}"<Icon name={icons.arrow_right}/>
      </button>
    </div>
  }
}

fn occasion(yacht: Yacht) -> Text {
  charter = yacht.charter
    else return "Departure check. What's signed here is what her next crew is judged by."
  "Return inspection. Out with {charter.skipper} since {short_date(charter.left_on)}."
}

fn progress(yacht: Yacht, step: Step) -> (Int, Int)? {
  match step {
    :condition => (yacht.sheet.parts.size, Part.all.size)
    :lockers => {
      miscounted = Set.of(yacht.miscounts().map(field => field.locker))
      (yacht.sheet.lockers.size - miscounted.size, Locker.all.size)
    }
    :fuel => (if yacht.sheet.fuel is none { 0 } else { 1 }, 1)
    :signing => none
  }
}
