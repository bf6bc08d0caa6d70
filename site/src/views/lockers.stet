// The second step of an inspection: counting the gear, a locker at a time.
import icons { Icon }
import widgets/menus
import ../fleet
import ../rules/expected {
  confirm_locker, expected_contents, lockers_as_expected, shown_contents, skip_locker, type_count,
}
import ../rules/gear { Gear, GearId, Locker }
import ../rules/survey { Field, Obstacle }
import ../rules/yacht { Yacht }
import ./answers { ObstacleField, obstacle_in }
import ./counter { Counter }
import ./tally { Tally }

const obstacles: List<Obstacle> = [:jammed, :no_access, :no_time]

pub view Lockers(id: Str, yacht: Yacht) {
  <div class="counting">
    <div class="stack">
      <div class="lockers">
        for locker in Locker.all { <LockerCard id={id} yacht={yacht} locker={locker}/> }
      </div>
      if yacht.sheet.lockers.size < Locker.all.size {
        <button on.click={fleet.fill_in(id, it => lockers_as_expected(edit it))}>
          <Icon name={icons.check_check}/>"I've counted the rest, and they're as listed"
        </button>
      }
    </div>
    <Tally yacht={yacht}/>
  </div>
}

view LockerCard(id: Str, yacht: Yacht, locker: Locker) {
  live expected = expected_contents(yacht, locker)
  live shown = shown_contents(yacht, locker)
  live obstacle = obstacle_in(yacht.sheet.lockers.get(locker))
  live others = yacht.terms.inventory.keys().filter(gear_id => not @shown.has(gear_id))

  fn keep(gear_id: GearId, text: Str) {
    fleet.type_in(id, it => type_count(edit it, locker, gear_id, text))
  }

  fn enter(gear_id: GearId, text: Str) {
    fleet.fill_in(id, it => type_count(edit it, locker, gear_id, text))
  }

  fn confirm() {
    fleet.fill_in(id, it => confirm_locker(edit it, locker))
    Window.focus("locker-{locker.name}")
  }

  fn skip(reason: Obstacle?) {
    fleet.fill_in(id, it => skip_locker(edit it, locker, reason))
  }

  <section
    id="locker-{locker.name}"
    class="card locker"
    class.counted={yacht.sheet.has_opened(locker)}
    aria-label={locker.label}
    tabindex="-1"
  >
    <header>
      <h2>{locker.label}</h2>
      if yacht.miscounts().any(field => field.locker == locker) {
        <span class="badge danger">"Needs a count"</span>
      } else if yacht.sheet.has_opened(locker) {
        <span class="badge success">"Counted"</span>
      } else if @obstacle is not none {
        <span class="badge">"Not examined"</span>
      } else {
        <button class="small" aria-label="{locker.label} as listed" on.click={confirm()}>
          "As listed"
        </button>
      }
    </header>
    if @obstacle is none {
      for gear_id, count in @shown key gear_id {
        gear = yacht.terms.inventory.get(gear_id) else continue
        <Counter
          name={gear.name}
          place={locker.label}
          text={yacht.sheet.typed.get(Field { locker, id: gear_id }) else "{count}"}
          expected={@expected.get(gear_id) else 0}
          on.type={keep(gear_id, value)}
          on.enter={enter(gear_id, value)}
        />
      }
    } else {
      <p class="muted">"Nothing that could be in here will be counted as missing."</p>
    }
    <footer>
      if @obstacle is none {
        <OtherGear
          inventory={yacht.terms.inventory}
          place={locker.label}
          choices={@others}
          on.find={enter(value, "1")}
        />
      }
      <ObstacleField
        what={locker.label}
        obstacle={@obstacle}
        choices={obstacles}
        on.choose={skip(value)}
      />
    </footer>
  </section>
}

// A plain select would record a find at each arrow key.
pub view OtherGear(inventory: Map<GearId, Gear>, place: Str, choices: [GearId], on.find: GearId) {
  <menus.Select aria-label="Also found: {place}" disabled={choices.is_empty()}>
    view label() { <span class="clipped">"Also found here…"</span> }

    for gear_id in choices {
      <menus.Option selected={false} on.click={on.find(gear_id)}>
        {inventory.get(gear_id)?.name else ""}
      </menus.Option>
    }
  </menus.Select>
}
