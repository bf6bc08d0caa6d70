// Three yachts for a first visit. Their weeks are played through the real rules, by steps that the
// rules' tests use too.
import time
import ./expected { lockers_as_expected, parts_as_expected, set_count }
import ./gear { Count, GearId, Locker }
import ./log { Repair, Signers }
import ./money { Price }
import ./parts { Grade, Part }
import ./statement { Statement }
import ./terms { Litres, Terms }
import ./usual_gear { UsualGear, add_usual_gear }
import ./yacht { Yacht }

const checker = "Eleni Pappa"

pub fn sample_fleet(today: time.Date) -> List<Yacht> {
  [thalassa(today), meltemi(today), kalypso(today)] catch _ { panic("a sample breaks a rule") }
}

// She's in the middle of her return inspection, which has turned up one of nearly everything.
fn thalassa(today: time.Date) -> Yacht {
  var yacht = built("Thalassa", "Oceanis 40.1", today, months_old: 54, deposit: 2500, tank: 200)
  leave(edit yacht, weeks_before(today, 3), "Marta Kowalska")
  grade(edit yacht, :transom, :light, "Chip by the swim ladder")
  grade(edit yacht, :port_bow, :moderate, "Gouge from the quay at Fiskardo")
  grade(edit yacht, :saloon, :wear)
  come_back(edit yacht, weeks_before(today, 2))
  yacht.repair(weeks_before(today, 2), Repair {
    part: :port_bow,
    is_renewal: false,
    note: "Filled and polished",
  })

  leave(edit yacht, weeks_before(today, 2), "Luca Ferri")
  grade(edit yacht, :genoa, :light, "Stitching gone at the leech")
  count(edit yacht, :galley_drawers, :glasses, 6)
  come_back(edit yacht, weeks_before(today, 1))

  // This departure overlooks the chip in the transom, and nobody dives on the keel.
  grade(edit yacht, :transom, :sound)
  yacht.sheet.parts[:keel] = :skipped(:no_diver)
  leave(edit yacht, weeks_before(today, 1), "Anna Lindqvist")
  begin_thalassas_return(edit yacht)
  yacht
}

fn begin_thalassas_return(edit yacht: Yacht) {
  grade(edit yacht, :genoa, :moderate, "Leech now torn for 40 cm")
  grade(edit yacht, :keel, :light, "Scrape on the leading edge")
  grade(edit yacht, :starboard_quarter, :light, "Scratch 30 cm long, above the waterline")
  grade(edit yacht, :cockpit, :wear)
  yacht.sheet.parts[:rudder] = :skipped(:no_access)
  parts_as_expected(edit yacht)
  for part in [Part.galley, :heads, :aft_cabins, :engine] {
    _ = yacht.sheet.parts.swap_remove(part)
  }

  count(edit yacht, :on_deck, :fenders, 4)
  count(edit yacht, :anchor_locker, :fenders, 1)
  count(edit yacht, :starboard_locker, :winch_handles, 1)
  count(edit yacht, :chart_table, :winch_handles, 1)
  lockers_as_expected(edit yacht)
  yacht.sheet.fuel = :seen(7)
}

// Her crew is due back, and nothing has been checked yet.
fn meltemi(today: time.Date) -> Yacht {
  var yacht = built("Meltemi", "Bavaria C42", today, months_old: 30, deposit: 3000, tank: 210)
  leave(edit yacht, weeks_before(today, 2), "Pieter de Wit")
  grade(edit yacht, :bow, :light, "Pulpit scraped")
  grade(edit yacht, :mainsail, :wear)
  come_back(edit yacht, weeks_before(today, 1))
  leave(edit yacht, weeks_before(today, 1), "Tom Okafor")
  yacht
}

// She was handed back early this morning, and her skipper disputes a charge.
fn kalypso(today: time.Date) -> Yacht {
  var yacht = built("Kalypso", "Sun Odyssey 380", today, months_old: 84, deposit: 2000, tank: 130)
  leave(edit yacht, weeks_before(today, 1), "Claire Dubois")
  grade(edit yacht, :port_quarter, :moderate, "Gelcoat cracked at the rubbing strake")
  count(edit yacht, :on_deck, :boathook, 0)
  yacht.sheet.fuel = :seen(6)
  yacht.object(
    :part(:port_quarter),
    "Another yacht hit us while we were moored at Sivota. We have her name.",
  )
  come_back(edit yacht, today)
  yacht
}

fn built(
  name: Str,
  model: Str,
  today: time.Date,
  months_old: Int,
  deposit: Price,
  tank: Litres,
) -> Yacht {
  launched = today.plus_months(-months_old) else today
  var terms = Terms { launched, deposit, tank, fuel_price: 1.95 }
  add_usual_gear(edit terms, today.plus_months(-20) else today)
  Yacht(name, model, terms)
}

fn weeks_before(today: time.Date, weeks: Int) -> time.Date {
  today.plus_days(-7 * weeks) else today
}

fn grade(edit yacht: Yacht, part: Part, found: Grade, note: Str = "") {
  yacht.sheet.parts[part] = :seen(found)
  yacht.sheet.notes[part] = note
}

fn count(edit yacht: Yacht, locker: Locker, gear: UsualGear, found: Count) {
  set_count(edit yacht, locker, id_of(gear), found)
}

// The usual gear is added first, so its ids count up from 1.
pub fn id_of(gear: UsualGear) -> GearId { Int(gear) + 1 }

// Whatever has no answer yet is as before, or as listed, with a full tank.
pub fn finish_sheet(edit yacht: Yacht) {
  parts_as_expected(edit yacht)
  lockers_as_expected(edit yacht)
  if yacht.sheet.fuel is none { yacht.sheet.fuel = :seen(8) }
}

// Finishes her sheet, and signs her out on her usual deposit.
pub fn leave(edit yacht: Yacht, day: time.Date, skipper: Str) {
  finish_sheet(edit yacht)
  yacht.sign_out(day, copy yacht.sheet, Signers { checker, skipper }, copy yacht.terms.deposit)
}

// Finishes her sheet, and signs her back.
pub fn come_back(edit yacht: Yacht, day: time.Date) -> ignorable Statement {
  finish_sheet(edit yacht)
  draft = yacht.draft(day) else panic("she's in port")
  position = yacht.sign_back(draft, Signers { checker, skipper: draft.skipper })
  yacht.statements[position]
}
