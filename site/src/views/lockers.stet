// The second step of an inspection: counting the gear, a locker at a time.
import icons { Icon }
import ../fleet
import ../rules/expected {
  confirm_locker, expected_contents, lockers_as_expected, skip_locker, type_count,
}
import ../rules/gear { GearId, Locker }
import ../rules/survey { Obstacle }
import ../rules/yacht { Yacht }
import ./answers { ObstacleField, obstacle_in }
import ./locker_parts { Counters, LockerStatus, OtherGear }
import ./tally { Tally }

const obstacles: List<Obstacle> = [:jammed, :no_access, :no_time]

pub view Lockers(id: Str, yacht: Yacht) {
  <div class="counting">
    <div class="stack">
      <div class="lockers">
        for locker in Locker.all { <LockerCard id={id} yacht={yacht} locker={locker}/> }
      </div>
      if yacht.sheet.lockers.size < Locker.all.size {
        <button on.click={fleet.fill_in(id, it => lockers_as_expected(edit it))}>
          <Icon name={icons.check_check}/>"I've counted the rest, and they're as listed"
        </button>
      }
    </div>
    <Tally yacht={yacht}/>
  </div>
}

view LockerCard(id: Str, yacht: Yacht, locker: Locker) {
  live expected = expected_contents(yacht, locker)
  live obstacle = obstacle_in(yacht.sheet.lockers.get(locker))

  fn keep(gear_id: GearId, text: Str) {
    fleet.type_in(id, it => type_count(edit it, locker, gear_id, text))
  }

  fn enter(gear_id: GearId, text: Str) {
    fleet.fill_in(id, it => type_count(edit it, locker, gear_id, text))
  }

  fn confirm() {
    fleet.fill_in(id, it => confirm_locker(edit it, locker))
    Window.focus("locker-{locker.name}")
  }

  fn skip(reason: Obstacle?) {
    fleet.fill_in(id, it => skip_locker(edit it, locker, reason))
  }

  <section
    id="locker-{locker.name}"
    class="card locker"
    class.counted={yacht.sheet.has_opened(locker)}
    aria-label={locker.label}
    tabindex="-1"
  >
    <header>
      <h2>{locker.label}</h2>
      <LockerStatus
        sheet={yacht.sheet}
        locker={locker}
        miscounts={yacht.miscounts()}
        is_small={true}
        on.confirm={confirm()}
      />
    </header>
    if @obstacle is none {
      <Counters
        sheet={yacht.sheet}
        locker={locker}
        inventory={yacht.terms.inventory}
        expected={@expected}
        on.type={keep(value.0, value.1)}
        on.enter={enter(value.0, value.1)}
      />
    } else {
      <p class="muted">"Nothing that could be in here will be counted as missing."</p>
    }
    <footer>
      if @obstacle is none {
        <OtherGear
          inventory={yacht.terms.inventory}
          locker={locker}
          shown={yacht.sheet.shown_in(locker, @expected)}
          on.find={enter(value, "1")}
        />
      }
      <ObstacleField
        what={locker.label}
        obstacle={@obstacle}
        choices={obstacles}
        on.choose={skip(value)}
      />
    </footer>
  </section>
}
