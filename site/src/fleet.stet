// The base's yachts, which are saved in this browser. Each change goes through the rules' methods.
import locale
import page
import storage
import time
import ./rules/log { Signers }
import ./rules/money { Price }
import ./rules/sample { sample_fleet }
import ./rules/statement { Statement }
import ./rules/survey { Survey }
import ./rules/yacht { Yacht }

live store = storage.records<Yacht>("yachts")
live has_visited = storage.slot("has_visited", false)
live last_checker = storage.slot("checker", "")

pub live checker = @last_checker.value
pub live is_loading = @store.is_loading
pub live is_unavailable = @store.is_unavailable
pub live unreadable_count = @store.unreadable.size
pub live yachts = @store.all

// The samples' keys are fixed, so two tabs that open together don't add them twice.
task add_samples_on_first_visit {
  run while not @store.is_loading

  if @has_visited.value or not @store.all.is_empty() or @unreadable_count > 0 { return }
  for yacht in sample_fleet(today()) { @store.set(yacht.name.lower_ascii(), yacht) }
  @has_visited.set(true)
}

// Today's date, for markup, which can't read the clock.
pub var date = today()

task follow_the_date {
  loop {
    await sleep(1m - Duration.from_ms(Clock.now().ms().floor_mod(60_000)))

    // A tab that has just woken takes in other tabs' saves before it releases anything.
    if today() != @date {
      await sleep(2s)
      @date = today()
    }
  }
}

live overdue = @store.all.keys().filter(id => @store.all[id].has_overdue_hold(@date))

// The release is saved, so that a clock that's set back can't lower a refund.
task expire_holds {
  restart on @overdue

  now = today()
  for id in copy @overdue { change(id, yacht => yacht.expire_holds(now)) }
}

pub fn today() -> time.Date { locale.local_date(Clock.now()) else time.date(Clock.now()) }

pub fn change<E>(id: Str, make_change: fn(edit Yacht) fails E) fails E {
  @store.change(id, make_change)
}

// Changes the inspection that's being filled in. No hold shrinks while a count is mistyped.
pub fn fill_in(id: Str, write: fn(edit Yacht)) {
  type_in(id, yacht => {
    write(edit yacht)
    if yacht.miscounts().is_empty() { yacht.shrink_holds() }
  })
}

// The same, for each key of a count. It leaves the holds, since "54" may be on the way from 5 to 4.
// The first answer starts a return's hour.
pub fn type_in(id: Str, write: fn(edit Yacht)) {
  now = Clock.now()
  change(id, yacht => {
    yacht.start_clock(now)
    write(edit yacht)
  })
}

// Returns the new statement's position.
pub fn sign_back(id: Str, shown: Statement, signers: Signers) -> Size {
  dated = Statement { ..shown, returned_on: today() }
  var position = 0
  change(id, yacht => position = yacht.sign_back(dated, signers))
  @last_checker.set(signers.checker)
  position
}

pub fn sign_out(id: Str, shown: Survey, signers: Signers, deposit: Price) {
  day = today()
  change(id, yacht => yacht.sign_out(day, shown, signers, deposit))
  @last_checker.set(signers.checker)
}

pub fn sign_later_check(id: Str, statement: Size, shown: Survey, signer: Str) {
  day = today()
  change(id, yacht => yacht.sign_later_check(day, statement, shown, signer))
  @last_checker.set(signer)
}

// Returns the new yacht's id.
pub fn add(yacht: Yacht) -> Text {
  id = page.uuid()
  @store.set(id, yacht)
  id
}

pub fn remove(id: Str) { @store.remove(id) }

// Yachts that aren't in the backup are left as they are.
pub fn restore(backup: Map<Text, Yacht>) {
  for id, yacht in backup { @store.set(id, yacht) }
}
