// Taking back a repair that was logged by mistake.
part of yacht

import time
import ../log { Entry, Repair, TakenBack }
import ../refusal { Refusal }

// The entry at `at` is a repair that still counts, and she hasn't been signed out since.
pub fn Yacht.can_take_back(self, at: Size) -> Bool {
  claim result
    == (at < @log.size
      and @log[at].event is :repair(_)
      and every later in at + 1..@log.size { not @log[later].is_departure() })

  @log.get(at)?.event is some(:repair(_)) and not @log[at..].any(entry => entry.is_departure())
}

// Takes back the entry at `at`, if it's still the repair that was `shown`. A hold that it released
// stays released, since a signed refund never falls.
pub fn Yacht.take_back(
  edit self,
  today: time.Date,
  at: Size,
  shown: Repair,
  reason: Str,
  taken_back_by: Str,
) {
  spec was = old self
  claim succeeds
    == (was.can_take_back(at)
      and was.log[at].event == :repair(shown)
      and not reason.is_blank()
      and not taken_back_by.is_blank())
  claim if fails { identical(self, was) }

  // That entry is marked, and keeps its day and its place. No other entry changes.
  claim if succeeds {
    mark = TakenBack { repair: shown, day: today, reason, taken_back_by }
    @log[at] == Entry { day: was.log[at].day, event: :taken_back(mark) } and not @can_take_back(at)
  }

  claim @log.size == was.log.size
    and every other, entry in was.log { other == at or identical(@log[other], entry) }
  claim identical(self, Yacht { ..was, log: @log, sheet: @sheet })
  claim if succeeds { @sheet.is_without(was.sheet, shown.part) }

  entry = @log.get(at) else fail Refusal.unknown_repair
  if entry.event is :taken_back(it) and it.repair == shown { fail Refusal.already_taken_back }
  if entry.event != :repair(shown) { fail Refusal.unknown_repair }
  if not @can_take_back(at) { fail Refusal.repair_stands }
  if reason.is_blank() or taken_back_by.is_blank() { fail Refusal.taking_back_unexplained }
  @log[at].event = :taken_back(TakenBack { repair: shown, day: today, reason, taken_back_by })
  @sheet.ask_for_regrade(shown.part)
}
