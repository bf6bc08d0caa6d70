# Handback

A return inspection for a charter base. It compares a yacht with her earlier signed inspections and
repairs, decides what can fairly be charged to the crew that has just come back, and produces a
deposit statement with room for the skipper's objections.

It's a web page with no server, written in Stet. Stet's pages are experimental, and this one has
been tried only in Chromium.

    stet run        # serves it, and prints its address
    stet test       # runs the tests, some of them in Chromium
    stet prove      # proves the claims
    stet release    # writes the site to site/dist

Serve site/dist at the top of a site, with index.html as the answer to any other path, since each
screen has its own address.

## Using it

A first visit has three sample yachts. Thalassa is in the middle of her inspection, so start there.

1. **Check her in.** Grade each part on the blueprint, count the lockers and read the fuel gauge.
   Say why if something couldn't be examined. The refund follows as you go, and so does the hour.
2. **Review.** Each line says why it's charged or let off. The skipper can object to any charge,
   which holds that money. The base can hold money for what couldn't be examined, and correct a
   mistyped deposit. Then sign and print.
3. **Follow up** from the statement: make a later check, settle a dispute, release a hold or lower a
   charge. The quay and the list of statements show what's waiting.
4. **Log repairs and restocks** in her logbook, which also has her inventory and prices. A repair
   that was logged by mistake is taken back under Log.
5. **Check her out** to the next crew, on the same form.

Everything is kept in the browser, as it's entered. The quay has buttons to save and restore a
backup. A signature is a typed name and an optional drawing, and doesn't prove who made it.

## The rules

The brief's rules are that the crew is never charged for what wasn't checked at departure or was
already recorded in the same condition, that gear found elsewhere aboard isn't missing, and that
charges, money held and the refund add up exactly to the deposit. Where it's silent, these were
decided:

- **Damage** is one grade for each of 19 parts: sound, wear, light, moderate or severe. The last
  three cost 15%, 40% and 100% of the part's price, and worsened damage costs the difference. So a
  second scratch on a scratched part is charged only if it raises the grade.
- **A note doesn't stand in for a grade.** But a charged part's line quotes the departure's note as
  well as the return's, and says which is which, so that the skipper can object.
- **Old damage and old shortages stand** until a repair or a restock is logged, even if a later
  inspection overlooks them. Editing the gear doesn't clear a shortage.
- **A repair, a restock or added gear in the middle of a departure check** takes back the answer for
  that part, or for that gear's locker. The locker's other counts are still there, to be confirmed.
- **Raising the number that she carries** logs the extra pieces as put aboard, unless the log shows
  fewer than she carries, or than she carried at that gear's last inspection or any restock since.
  Then it's short, and the restock has to be logged by hand.
- **Short gear that's taken off and added again** under its name, in capitals or not, comes back
  with the count that the log showed. Nothing is logged as put aboard, and the form says so. If
  several short lines had that name, the one with the fewest comes back.
- **Gear under any other name, or that wasn't short, is new,** and is logged as put aboard. So a
  lost boathook that's added again as "Pole" can be charged to a second crew, even if it's then
  renamed. A line that an earlier release took off goes by the name that it had at its last
  inspection, and doesn't come back if gear of that name has been put aboard since.
- **A crew answers for no more than she carries,** even if their departure counted more. So a spare
  has to be on the inventory before its loss can be charged.
- **No line of gear can be given another's name,** in capitals or not, since a checker goes by it.
- **Nothing is charged at the return for what couldn't be examined,** or held unless the base asks.
  Gear isn't missing while a locker that could hold it is shut. Bulky gear can't be in a drawer or
  the chart table.
- **A handback can't be signed** while "Cabins and saloon" is counted and the fore cabin, the aft
  cabins or the saloon is locked, jammed or couldn't be got at. Either answer can be changed. That
  doesn't stop a departure or a later check.
- **Gear is unfound** once it has been looked for where it was last seen, and hasn't turned up
  anywhere else. It isn't listed as aboard until it's found or restocked, however many charters go
  by. If a departure counts it by hand, that crew answers for it. Gear that was last seen in a
  locker that stayed shut is listed as usual. Her departure and her log say what wasn't found, and
  it can be restocked from her logbook.
- **A departure looks for gear** only if it opens the locker where that's kept. Where a piece could
  have come from a shut locker or be an unfound one, it's taken to have come from the locker.
- **A count is kept as it's typed,** even if it's empty or isn't a whole number from 0 to 999.
  Nothing can then be signed until it's put right, or its locker is given as not examined or left
  for another visit. A hold shrinks only once a count is finished.
- **Moving through a list records nothing,** whether it's "Also found here" or a reason for not
  examining something. That takes a click, a tap or Enter on an item.
- **Age** takes a price down evenly over the thing's life, to a fifth. It's counted in whole months,
  on the day that she left. Renewing a part starts its age again, and restocking gear doesn't.
- **Fuel** is owed back to the level that she left with, in whole litres. It goes by the two
  readings alone. Refuelling isn't logged, since the skipper signs for the gauge, so a departure
  that overreads it bills that crew for the difference. All rounding is down.
- **A litre's price** is at most €10.00, with at most two decimals after a point or a comma, in any
  language. A higher one from an earlier release stays until her particulars are next saved in port.
- **The deposit is the limit.** It covers undisputed charges, then disputes, then holds, and
  anything beyond it is waived. A dispute is settled once, for at most what was claimed.
- **A deposit can be corrected,** up or down, until the handback is signed. That takes a new amount
  from 0 to 1,000,000, a reason and a name. The statement uses the latest amount, and lists every
  correction in order. Her usual deposit stays as it is.
- **A statement keeps the name and model** that she had when it was signed. One from an earlier
  release keeps those that she was last saved with. The list of statements has her present name.
- **While she's on charter,** her log, inventory and prices are locked.
- **A backup that contradicts itself** is refused whole. A yacht that does so in the browser's
  storage is left off the quay, with a warning. She's left out of new backups too, and restoring one
  that has her replaces her. A backup isn't proof against editing.

### After the crew has gone

Once a handback is signed its refund never falls. Nothing is held or claimed for what wasn't checked
at departure or was already on record, and no later crew pays for what a later check found.

- **A hold** is asked for at the return's review, against a part or the fuel that couldn't be
  examined, or gear that's unfound while a locker is shut. It's above zero, and at most what the
  worst finding would cost this crew. Until signing it can be changed or dropped. It shrinks or goes
  with its limit, and doesn't grow back if the limit does.
- **A later check** records any part, locker or gauge that the return couldn't examine, held for or
  not. Each is recorded once, over any number of visits, and counts when the checker signs. It's
  judged as the return would have been, with that charter's prices, ages and inventory, and counts
  for later crews as if the return had seen it. So its counts come before any restock since the
  return, and the form asks for only what the crew left.
- **She can't be signed out** while a later check has an answer that could still be signed. Her
  departure leads to that check, where the answer is signed or dropped.
- **Gear is decided** once it has all turned up, or every locker that could hold it has been opened.
  Until then its whole hold stays, even if some of it has turned up.
- **A loss is claimed** up to its own hold, and the rest of that hold is released. With no hold,
  nothing is claimed. A claim starts as a dispute, and is settled like any other.
- **The chance to check ends,** and the holds are released, when her next departure is signed or
  the seventh day after the handback has passed. A repair does the same for its part. Both forms
  warn with the amount. A hold can also be released by hand, with a name, and then the check can
  still be made. Claims that were already made stand.
- **The seven days go by the device's date.** The release is saved as soon as the page sees that
  they've passed, so setting the clock back doesn't undo it.
- **Gear that's unfound, or that a later check could still find missing, is in doubt,** and counts
  as short when it's edited. So raising its number logs nothing, and if it's taken off and added
  again it comes back as the same line. Otherwise the next crew could pay for it.
- **A later check that changes how many are listed** takes back a half-done departure check's answer
  for that gear's locker, unless it had already counted that many, or fewer than either number.
- **A charge can be lowered** at any time after signing, unless it's in dispute. That takes a
  smaller amount, a reason and a name, and leaves her log as it is. Gear that was charged for and
  turns up is refunded this way, and never by itself.
- **A statement leads with its figures as they stand,** and once they differ it also gives those
  that were signed for. It lists every later check, release and lowering in order.

### A repair that was logged by mistake

- **A repair can be taken back** once, with a reason and a name, until her next departure is signed.
  Repairs can be taken back in any order, and nothing else in her log can be.
- **It then counts for nothing,** so no later crew pays more than if it hadn't been logged. The
  part's damage and age are as they were, and a later check of it can be made if there's still time.
  Any other repair still counts. A grade and a note that were entered in a later check are there
  again, unsigned, even if the rest of that check has been signed.
- **It stays in her log,** marked with the day, the name and the reason, and is left out of the
  part's history. A half-done departure check loses that part's answer and note.
- **A hold that the repair released stays released,** and the statement goes on listing that. It's
  the one thing that isn't undone, since a signed refund never falls and a hold that has ended stays
  ended. The form says so. A later check then puts the damage on record, and claims nothing.

## What's proved

The claims are in site/src/rules/. They're about the rules for one yacht, and not about the screens.
They go by what was signed, whether or not it was true. They stop where she's removed or replaced
from a backup, so restoring an older backup takes back any refund that was made since. They say
nothing of a number that's too large for 64 bits, which the forms' limits rule out.

**What's charged,** for every log and every pair of inspections:

- A part is chargeable exactly when it was examined both times, and is now damaged beyond wear, and
  worse than at departure and than every grade signed for since its last repair. The charge is that
  step's share of its price, less its age, and never more than its price.
- Gear is chargeable exactly when every locker that could hide it was opened, and all the lockers
  together hold too few. That's fewer than she carries, fewer than were seen at departure, and fewer
  than at each earlier full count plus the restocks since. The charge is for just that shortfall,
  less its age, and never for more than would make up her inventory.
- Fuel is chargeable exactly when the gauge was read both times and has dropped. The charge is for
  the drop, in whole litres.
- Age takes a price down evenly to a fifth, in whole percents. It's counted to the day that she
  left, from the gear's purchase, or from the part's last renewal or else her launch.
- A return that's recorded just as the departure was costs nothing.
- Two crews don't pay for one loss, whatever the second crew's departure overlooks. They pay only
  for damage beyond what a return or a later check has recorded, until that part is repaired. Once a
  return and its later checks have searched for some gear everywhere, they answer for no more than
  was found and has been restocked since. This doesn't cover fuel, gear that's added again as new,
  or a repair or a restock that's in the log and was never done.
- Given the same signed inspections and later checks, a repair that was taken back changes no charge
  and no hold's limit. That doesn't cover a later check that was missed while the repair stood.

**What's signed:**

- A statement has that charter's skipper and departure day, its deposit as last corrected, and all
  of its corrections in order. It has one line for each thing that's chargeable, for just the amount
  above, and charges for nothing else. A charge is in dispute exactly when the skipper has objected.
- No handback charges for gear while it gives the fore cabin, the aft cabins or the saloon as
  locked, jammed or not to be got at. That doesn't cover a later check's claims.
- A hold is accepted exactly when it's above zero and no more than the worst finding would cost.
  Nothing can be held for what the return has already decided, what wasn't checked at departure, or
  what's on record at its worst. A statement has just the holds that were asked for, each cut down
  to its limit.
- Charges, money held and the refund add up to the deposit, and none is below zero. A disputed line
  isn't charged. The deposit covers charges, then disputes, then holds, and the rest is refunded.
- An open dispute can be settled, once, for at most what was claimed.
- A statement keeps the name and model that she had when it was signed. Renaming her doesn't stop a
  signing that's under way.

**After the crew has gone:**

- A signed statement's refund never falls. Its findings and words stay, a hold that has ended stays
  ended, and its list of follow-ups only grows.
- A later check goes through exactly when it has a name, records something, has no mistyped count,
  and is still what was shown. It's logged as it was shown. It records only what nobody has seen
  since she came back, and no part that has been repaired. It's refused once the seventh day has
  passed or she has left.
- An answer that a later check doesn't record stays on its form, with its note. Logging a repair or
  taking one back leaves that form as it is. She isn't signed out while it has an answer that could
  still be signed.
- Signing a handback keeps the prices and inspections that it was judged by, for a later check.
  Those prices don't change until the next handback.
- A later check ends the hold on each thing that it decides, and leaves the others. It claims a loss
  as a dispute, and for no more than its own hold. Nothing else adds a line to a signed statement.
- A repair releases that part's hold, and a release by hand the one that's named. No release changes
  a charge, and each adds one follow-up.
- A charge is lowered exactly when it isn't in dispute, the amount is smaller, and there's a reason
  and a name. Those are listed with the day and both amounts. Her log and the other lines stay.

**What's recorded:**

- Signing her out logs the sheet that her crew is then judged by. Signing her back logs the sheet
  that was judged, keeps its statement and ends the charter. Each goes through exactly when it's her
  next step, the sheet is complete with no mistyped count, both signers are named, and the
  departure's sheet or the return's statement is still the one that was shown. A departure also
  waits for an unsigned later check, and a handback for cabins that are counted while one is shut.
- Typing a count puts that number on the sheet, and typing anything else marks it as mistyped.
- No change puts her fuel above €10.00 a litre. A higher price that was already saved may stay.
- A repair or a restock logs just the entry that was asked for. Objecting, holding, releasing,
  making remarks, settling and setting prices log nothing. A refusal changes nothing.
- A repair is taken back exactly when it still counts, is the one that was shown, has no departure
  after it, and there's a reason and a name. Its entry stays, marked with those and with the day. A
  half-done departure check loses that part's answer and note. Nothing else changes, so a hold that
  the repair released stays released.
- But for that mark, the log only grows. While she's on charter, her log, inventory and prices stay
  as they are.
- A deposit is corrected exactly when she's on charter, the amount is new, and there's a reason and
  a name. That's recorded with its day and both amounts, and changes nothing but that crew's
  deposit. Nothing else changes a crew's deposit or its corrections.
- Editing one line of the inventory leaves the other lines, and the log's counts of them, as they
  were. It logs only new gear, or a rise in gear that isn't short or in doubt. So no edit makes up a
  shortage.
- Inspections don't change the count of gear that's off the inventory. If it's short and is added
  again under its name, nothing is logged as put aboard, and it comes back with no higher a count.
- No change gives a line of gear the name of another. Two that were saved with one name stay so.
- Whatever the page does to a yacht leaves her passing the checks that are made when she's read.

**These parts of those rules are only tested,** since a slip in them would leave every claim true:

- That an open hold keeps back just its own amount, and that a departure or the end of the seventh
  day releases every hold.
- That a later check is judged as its return would have been, even after repairs, edits and earlier
  visits. So it's only tested that it claims the right amount, and nothing for what was on record.
- That a later check's counts are added up rightly for later crews, and which gear is in doubt.
- Which text reads as a count, and that a mistyped one stays marked until it's put right.
- That both signers are named, and which two names of gear count as the same. Accents count, so
  "Γάντζος" and "ΓΑΝΤΖΟΣ" are taken for different gear.

## What's checked as it runs

- At each signing, that the departure's sheet, the return's statement or the later check is the one
  that was shown.
- Whenever a yacht is made or her terms are set, that the next id for gear isn't in use. When she's
  made, also that her fuel is at most €10.00 a litre.
- Whenever a yacht is read, from a backup or from storage: that her charter matches her last
  departure, that each return follows a departure and has its own statement, that any corrections
  lead to their deposit, that no line is repeated or has an impossible sum, and that the two
  inspections show each loss that's charged and leave open each thing that's held for. Damage is
  also set against the earlier log, and each claim against its own hold.

An edit that contradicts none of that gets through. So does a changed amount or deposit on an old
statement, since the log doesn't keep each week's prices, a charge for gear that an older entry
already showed short, or a claim or a follow-up that differs from its later check in the log. Such a
statement still adds up to its deposit.

## What else is only tested

- Whole seasons. Drawn weeks of careless checks, losses, holds, later checks, repairs and taking
  them back, restocks, edits of the gear, and taking it off and adding it again, are compared with a
  plain model, to the cent, and with what was really lost.
- Which gear is unfound, and so that a departure which is taken as listed never bills a crew for it.
  One piece is followed through drawn charters, and the seasons' model says what each departure
  lists.
- That each form keeps a count at every key, whether or not its field is left.
- How a fuel price is read, and that a third decimal is refused.
- That a repair which was taken back is left out of a part's history and a statement's words.
- The figures that a statement gives as signed for, what it lists for a check or a release, and the
  amount in a warning.
- That the page releases holds when the seventh day has passed, and shrinks them as the sheet
  changes.
- That a line which was short when it was taken off still counts as short some charters later, and
  finding the lines that an earlier release took off.
- Which name a line gets, such as new or worsened, or wear or found elsewhere, and all of its words.
- The counts that a locker starts with, the answers that a repair, a restock, added gear or a later
  check takes back from a half-done check, and that the other counts are kept. A departure that's
  confirmed as listed is judged by those counts.
- That a yacht reads back as she was saved, that earlier releases' yachts open with their amounts,
  and that edited backups are refused.
- All that the page shows and does, including what it passes to the rules. Page tests read back its
  figures, lists and drawings, and try reloads, two tabs at once, mistakes in forms, backups, the
  arrow keys on each control of an inspection, a phone's width and random use.

Tests read a statement's figures, corrections, holds and follow-ups under the print styles, and the
rest of printing was only looked at. If two tabs change the same yacht at the same instant, the
later save wins.

## The code

site/src/rules/ has plain types and functions, with no page in them. Read damage.stet, losses.stet
and statement.stet first, and then holds.stet, decisions.stet and afterward.stet. expected.stet and
unfound.stet say what a checker is told to expect. integrity.stet has the checks on a saved yacht,
so a change to it, or to a rule that it calls, has to go on accepting what's been saved.
site/src/fleet.stet saves the yachts, and site/src/views/ has the screens.

It uses Stet's look, data tables, dialogs, menus, tabs, toasts, icons and file button. A statement's
lines, holds, corrections and follow-ups aren't a data table, since they're a document in a fixed
order, with objections written between them. A list that saves its choice at once is a menus.Select,
since a plain select changes at each arrow key. It isn't a combobox, since two taps are quicker than
typing on a phone.
