// The parts of a locker's card, whether it's in a departure, a return or a later check.
import widgets/menus
import ../rules/gear { Gear, GearId, Locker }
import ../rules/survey { Contents, Field, Survey }
import ./counter { Counter }

// How a locker stands, or else the button that takes it as listed.
pub view LockerStatus(
  sheet: Survey,
  locker: Locker,
  miscounts: [Field],
  is_small: Bool = false,
  on.confirm,
) {
  if miscounts.any(field => field.locker == locker) {
    <span class="badge danger">"Needs a count"</span>
  } else if sheet.has_opened(locker) {
    <span class="badge success">"Counted"</span>
  } else if sheet.lockers.has(locker) {
    <span class="badge">"Not examined"</span>
  } else {
    <button class.small={is_small} aria-label="{locker.label} as listed" on.click={on.confirm()}>
      "As listed"
    </button>
  }
}

// A field for each line of gear that the locker shows. The handlers are a Counter's, with its gear.
pub view Counters(
  sheet: Survey,
  locker: Locker,
  inventory: Map<GearId, Gear>,
  expected: Contents,
  on.type: (GearId, Text),
  on.enter: (GearId, Text),
) {
  for id, count in sheet.shown_in(locker, expected) key id {
    gear = inventory.get(id) else continue
    <Counter
      name={gear.name}
      place={locker.label}
      text={sheet.typed.get(Field { locker, id }) else "{count}"}
      expected={expected.get(id) else 0}
      on.type={on.type((id, value))}
      on.enter={on.enter((id, value))}
    />
  }
}

// Offers the gear that isn't `shown`. A plain select would record a find at each arrow key.
pub view OtherGear(inventory: Map<GearId, Gear>, locker: Locker, shown: Contents, on.find: GearId) {
  live choices = inventory.keys().filter(id => not shown.has(id))

  <menus.Select aria-label="Also found: {locker.label}" disabled={@choices.is_empty()}>
    view label() { <span class="clipped">"Also found here…"</span> }

    for id in @choices {
      <menus.Option selected={false} on.click={on.find(id)}>
        {inventory.get(id)?.name else ""}
      </menus.Option>
    }
  </menus.Select>
}
