// Logging a repair or a restock.
part of yacht

import time
import ../gear { GearId, Quantity }
import ../log { Entry, Event, Repair, Restock }
import ../refusal { Refusal }

// A half-done departure check may describe the part as it was, so that answer is taken back.
pub fn Yacht.repair(edit self, today: time.Date, repair: Repair) {
  claim fails == (old self).is_on_charter()
  claim if fails { identical(self, old self) }
  claim if succeeds {
    identical(@log, old @log + [Entry { day: today, event: :repair(repair) }])
  }

  claim identical(self, Yacht { ..old self, log: @log, statements: @statements, sheet: @sheet })
  claim if succeeds {
    are_released(old @statements, @statements, today, :part(repair.part))
  }

  @record(today, :repair(repair))
  @release_holds(today, :repair, :part(repair.part))
  @sheet.ask_for_regrade(repair.part)
}

// Likewise, the gear's locker has to be counted again.
pub fn Yacht.restock(edit self, today: time.Date, id: GearId, count: Quantity) {
  claim succeeds == (old @charter is none and @terms.inventory.has(id))
  claim if fails { identical(self, old self) }
  claim if succeeds {
    listed = @terms.inventory[id]
    restock = Restock { id, name: listed.name, count, carried: listed.quantity }
    identical(@log, old @log + [Entry { day: today, event: :restock(restock) }])
  }

  claim identical(self, Yacht { ..old self, log: @log, sheet: @sheet })

  gear = @terms.inventory.get(id) else fail Refusal.unknown_gear
  @record(today, :restock(Restock { id, name: gear.name, count, carried: gear.quantity }))
  @sheet.ask_for_recount(gear.home, id)
}

fn Yacht.record(edit self, day: time.Date, event: Event) {
  proved require event is :repair(_) | :restock(_)

  if @is_on_charter() { fail Refusal.on_charter }
  @log.push(Entry { day, event })
}
