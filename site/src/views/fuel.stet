// The third step of an inspection: reading the fuel gauge.
import ../fleet
import ../rules/losses { judge_fuel }
import ../rules/reasons
import ../rules/survey { Answer, Eighths, Obstacle }
import ../rules/wording { euros, level }
import ../rules/yacht { Yacht }
import ./answers { ObstacleField, VerdictBadge, obstacle_in }

const obstacles: List<Obstacle> = [:faulty_gauge, :no_time]

pub view Fuel(id: Str, yacht: Yacht) {
  live reading = yacht.sheet.gauge()

  fn answer(given: Answer<Eighths>?) { fleet.fill_in(id, it => it.sheet.fuel = given) }

  <div class="beside">
    <figure><Gauge reading={@reading} at_departure={yacht.charter?.departure.gauge()}/></figure>
    <section class="card stack">
      <h2>"What does the gauge read?"</h2>
      <p class="muted">
        "Her tank holds {yacht.terms.tank} litres, at {euros(yacht.terms.fuel_price)} a litre."
      </p>
      <Levels reading={@reading} on.choose={answer(:seen(value))}/>
      <ObstacleField
        what="the fuel"
        obstacle={obstacle_in(yacht.sheet.fuel)}
        choices={obstacles}
        on.choose={answer(value.map(obstacle => :skipped(obstacle)))}
      />
      if yacht.sheet.fuel is not none and yacht.comparison() is some(comparison) {
        finding = judge_fuel(comparison)
        <p role="status">
          <VerdictBadge finding={finding}/>" "
          <span class="why">{reasons.reason(comparison, finding)}</span>
        </p>
      }
    </section>
  </div>
}

pub view Levels(reading: Eighths?, on.choose: Eighths) {
  <div class="levels" role="group" aria-label="Fuel level">
    for eighths in 0..=8 {
      <button aria-pressed={reading == eighths} on.click={on.choose(eighths)}>
        {level(eighths)}
      </button>
    }
  </div>
}

// The dial's center is at the origin, and each eighth is 20 degrees round it.
fn angle(eighths: Eighths) -> Int { eighths * 20 - 80 }

view Gauge(reading: Eighths?, at_departure: Eighths?) {
  <svg class="gauge" viewBox="-180 -165 360 205" aria-hidden="true">
    <path class="track" d="M-98.5 -17.4A100 100 0 0 1 98.5 -17.4"/>
    if at_departure is some(then) and reading is some(now) and now < then {
      <path
        class="shortfall"
        d="M-98.5 -17.4A100 100 0 0 1 98.5 -17.4"
        pathLength="8"
        stroke-dasharray="0 {now} {then - now} 8"
      />
    }
    for eighths in 0..=8 {
      <g transform="rotate({angle(eighths)})">
        <path class="tick" d={if eighths % 2 == 0 { "M0 -109V-84" } else { "M0 -109V-91" }}/>
        if eighths % 2 == 0 { <text y="-116">{level(eighths)}</text> }
      </g>
    }
    if at_departure is some(then) {
      <g class="departure" transform="rotate({angle(then)})">
        <path d="M0 -131l-5 -8h10z"/>
        <text y="-144">"At departure"</text>
      </g>
    }
    if reading is some(now) {
      <path class="needle" d="M-4 0L0 -96L4 0z" style.rotate="{angle(now)}deg"/>
    }
    <circle r="9"/>
  </svg>
}
