# Handback

Handback is for a charter base that has an hour to inspect each yacht that comes back. The checker
records her damage, gear and fuel. The page compares those with her earlier signed inspections and
repairs, decides what can fairly be charged to this crew, and writes a deposit statement with room
for the skipper's objections. SPEC.md is the owner's brief.

It's a web page with no server, written in Stet. Everything is kept in the browser as it's entered,
and the first screen, the quay, has buttons that save and restore a backup.

    stet run        # serves it, and prints its address
    stet test       # runs the tests, some of them in Chromium
    stet prove      # proves the claims
    stet release    # writes the site to site/dist

Serve site/dist at the top of a site, with index.html as the answer to any other path.

## A first handback

A first visit has three sample yachts. Thalassa has just come back on a deposit of €2,500.00, and
most of her inspection is done.

1. Press **Go on checking Thalassa**. Four parts have no grade yet, so press **I've seen the rest,
   and they're as before**. Her lockers and her gauge are already done, under Gear and Fuel.
2. Open **Review**. The crew is charged €275.00 for the genoa, €196.80 for the starboard quarter,
   €40.70 for a fender and €48.75 for fuel. They're let off a chip that was already on record, a
   keel that nobody checked at departure, and a winch handle that had only moved.
3. The skipper disagrees about the genoa, so press **Object** beside it. That money is now held.
4. Nobody could get at the rudder. Press **Hold** beside it, enter 500, and press **Hold it**.
5. Press **Sign the handback**, enter a checker's name, and press **Sign**. The statement can now be
   printed.
6. Once the rudder can be seen, press **Make a later check**, grade it **Light**, and press **Sign
   the check**. That claims €319.80 of its hold as a dispute, and releases the rest.

| After step | Charged | Held    | Refund    |
|------------|---------|---------|-----------|
| 2          | €561.25 | €0.00   | €1,938.75 |
| 3          | €286.25 | €275.00 | €1,938.75 |
| 4 and 5    | €286.25 | €775.00 | €1,438.75 |
| 6          | €286.25 | €594.80 | €1,618.95 |

The statement is also where you settle a dispute, release a hold or lower a charge. Her logbook has
her repairs, restocks, inventory and prices. **Check Thalassa out** then opens the same inspection
form for her next crew.

## Rules that must always hold

- A crew never pays, or has money held, for what wasn't checked at departure or was already on
  record. Gear that's found elsewhere aboard isn't missing.
- Two crews don't pay for one loss. Damage and shortages stand until a repair or a restock is
  logged, whether an inspection or a later check found them, and even if the next one overlooks
  them.
- Charges, money held and the refund add up exactly to the deposit. It covers undisputed charges,
  then disputes, then holds, and anything beyond it is waived.
- What's signed is what was shown.
- Once a handback is signed, its refund never falls, and a hold that has ended stays ended. The
  statement keeps its findings, its words, and the name and model that she had then.
- Her log only grows. While she's on charter, her log, inventory and prices are locked.
- Whatever an earlier release saved still opens, with every amount as it was.

## The other rules

### Charges

- Each of 19 parts has one grade: sound, wear, light, moderate or severe. The last three cost 15%,
  40% and 100% of the part's price, and worsened damage costs the difference. A note doesn't stand
  in for a grade, but a charged part's line quotes the notes of both inspections.
- A crew answers for no more gear than she carries, even if their departure counted more.
- Nothing is charged at a return for what couldn't be examined, so gear isn't missing while a locker
  that could hold it is shut. Bulky gear can't be in a drawer or the chart table.
- Fuel is owed back to the level that she left with, in whole litres, by the two readings alone.
- Age takes a price down evenly over the thing's life, to a fifth. It's counted in whole months, on
  the day that she left. Renewing a part starts its age again, and restocking gear doesn't.
- All rounding is down.

### Filling in and signing

- A signing needs an answer for every part, every locker and the gauge, and both signers' names.
- A count is kept as it's typed. If it isn't a whole number from 0 to 999, nothing can be signed
  until it's put right, or its locker is given as not examined or left for another visit.
- Moving through a list records nothing. That takes a click, a tap or Enter on an item.
- A handback can't be signed with "Cabins and saloon" counted while the fore cabin, the aft cabins
  or the saloon is locked, jammed or couldn't be got at.
- She can't be signed out while a later check has an answer that could still be signed.
- Until the handback is signed, its deposit can be corrected to a new amount from 0 to 1,000,000,
  with a reason and a name. The statement lists every correction in order.
- A half-done departure has to answer again for a part whose repair is logged or taken back, and for
  the locker of gear that's restocked or added. The locker's other counts are kept. The same goes
  when a later check changes how many are listed, unless the departure had counted that many, or
  fewer than either number.

### Gear and prices

- Gear is *short* if her log shows fewer than she carries, or than she carried at its last
  inspection or any restock since.
- Gear is *unfound* if it was looked for where it was last seen, and turned up nowhere, while a
  locker that could hold it stayed shut. It isn't listed as aboard until it's found or restocked,
  and her departure and her log say so. If a departure counts it by hand, that crew answers for it.
- A departure looks for gear only if it opens the locker where that's kept. A piece that turns up is
  taken to have come from a shut locker if it can have, and not to be an unfound one.
- Adding gear, or raising the number that she carries, logs those pieces as put aboard. But no edit
  does that for gear that's short or unfound, or that a later check could still find missing. Such
  gear has to be restocked by hand. If it's taken off and added again under its name, it comes back
  with the count that it had, and of several short lines with that name, the one with the fewest
  does.
- A line that an earlier release took off goes by its name at its last inspection, and doesn't come
  back if gear of that name has been put aboard since.
- No line of gear can be given another's name. Names are compared in capitals or not.
- A litre of fuel costs at most €10.00, typed with at most two decimals after a point or a comma. A
  higher price from an earlier release has to be put right when her particulars are saved in port.

### Holds and later checks

- At a return's review, the base can hold money for a part or the fuel that couldn't be examined, or
  for gear that hasn't all been seen while a locker is shut. A hold is above zero, and at most what
  the worst finding would cost this crew. Until signing it can be changed or dropped. It shrinks
  with its limit, once any count is finished, and doesn't grow back.
- A later check records any part, locker or gauge that the return couldn't examine, held for or not.
  Each is recorded once, over any number of visits, and counts when the checker signs.
- It's judged as the return would have been, by that charter's prices, ages and inventory. So it
  counts only what the crew left, and comes before any restock since.
- Gear keeps its whole hold until it has all turned up, or every locker that could hold it has been
  opened.
- A loss is claimed up to its own hold, as a dispute, and the rest of that hold is released. With no
  hold, nothing is claimed.
- The chance to check ends, and the holds are released, when her next departure is signed or the
  seventh day after the handback has passed by the device's date. A repair does the same for its
  part. Both forms warn with the amount.
- A hold can be released by hand, with a name, and the check can then still be made.

### Putting things right

- A dispute is settled once, for at most what was claimed.
- A signed charge that isn't in dispute can be lowered at any time, with a reason and a name.
- A statement leads with its figures as they stand, and gives those that were signed for if they
  differ. It lists every later check, release and lowering in order. The list of statements has her
  present name.
- Any repair can be taken back once, with a reason and a name, until her next departure is signed.
  It stays in her log, marked, and is left out of the part's history. It then counts for nothing, so
  the part's damage, its age and any later check of it are as they were, even an unsigned grade and
  note. Only a hold that the repair released stays released, and the form says so.
- A backup that contradicts itself is refused whole. A yacht that does so in the browser's storage
  is left off the quay and out of new backups, with a warning, until a backup replaces her.

## What's proved

The claims are in site/src/rules/. They're about one yacht, and not about the screens. They go by
what was signed, true or not, and stop where she's removed or replaced from a backup. They say
nothing of numbers too large for 64 bits, which the forms rule out.

- A handback charges for a part, gear or fuel exactly when the rules above say so, once, and to the
  cent. A return that's recorded just as the departure was costs nothing. No handback charges for
  gear while it gives a cabin or the saloon as locked, jammed or not to be got at.
- A later crew pays only for damage beyond what a return or a later check recorded, until that part
  is repaired. Once a return and its later checks have searched everywhere for some gear, a later
  crew answers for no more than was found and restocked since. This doesn't cover fuel.
- Charges, money held and the refund add up to the deposit, in the order above, and none is below
  zero. A charge is in dispute exactly when the skipper objects. A hold is accepted exactly when
  it's above zero and at most what the worst finding would cost, so never for what wasn't checked at
  departure. A statement has just the holds that were asked for, cut down to their limits.
- A departure, a handback and a later check are each signed exactly when their conditions are met,
  and log what was shown. A typed count is put on the sheet, and any other text is marked as
  mistyped.
- A signed refund never falls, an ended hold stays ended, and the statement keeps its findings,
  words, name and model.
- A later check is refused once the seventh day has passed or she has left. It records only what
  nobody has seen since she came back, and no repaired part, and its other answers stay on its form.
  It ends just the holds that it decides, and claims a loss as a dispute, for no more than its hold.
  Nothing else adds a line to a signed statement.
- A deposit is corrected, a dispute settled, a charge lowered, a hold released by hand and a repair
  taken back exactly when the rules above allow. A repair releases its part's hold. A refusal
  changes nothing.
- Given the same signed inspections and later checks, a repair that was taken back changes no charge
  and no hold's limit. But for the mark on such a repair, her log only grows. Her log, inventory and
  prices don't change while she's on charter.
- No edit of the inventory makes up a shortage, or changes another line's count, and short gear
  that's added again under its name comes back with no higher a count. No change gives a line
  another's name, or puts fuel above €10.00.
- Every change leaves her passing the checks that are made when she's read.

Three things are checked on every call, and the proofs rely on that. A signing compares what it
signs with what was shown. Making a yacht or setting her terms checks that the next id for gear is
free, and making one checks her fuel price. Reading a yacht checks that her charter, log and
statements agree, and that her inspections bear out each charge and hold.

## What's only tested

A slip in any of these would leave every claim true.

- An open hold keeps back just its own amount, and a departure or the end of the seventh day
  releases every hold.
- A later check is judged as its return would have been, even after repairs, edits and other visits.
  So it claims the right amount, and nothing that was on record, and its counts are added up rightly
  for later crews.
- The right gear is unfound or awaits a check, each locker starts with the right counts, and a
  half-done departure is asked again for just the answers above.
- A short line is still short some charters after it was taken off, even by an earlier release.
- Counts and fuel prices are read as they're typed, and a mistyped count stays marked until it's put
  right. A blank name doesn't count as a signer's, and names of gear match in capitals or not.
- Each line has the right verdict and words, and a statement has the right list of follow-ups and
  figures as signed for. Each refusal and warning has the right words.
- A yacht reads back as she was saved, earlier releases' yachts open with their amounts, and backups
  that contradict themselves are refused.
- The page shows and does what's said here, and passes the right values to the rules.

Drawn seasons of careless checks, losses, holds, repairs and edits are compared with a plain model,
to the cent, and with what was really lost. A second model follows one dinghy through drawn
charters. Page tests read back figures, lists and drawings, and run the example above. They also try
reloads, two tabs at once, mistakes in forms, backups, a phone's width and random use.

## Limits

- Accents count in gear's names, so "in capitals or not" isn't true of "Γάντζος" and "ΓΑΝΤΖΟΣ".
- A second crew can still pay for a loss if their departure overreads the gauge, if lost gear is
  added again under another name, or if a repair or a restock stays in the log and was never done. A
  restock can't be taken back.
- Gear that was charged for and then turns up, even at a later check, stays charged until someone
  lowers that charge.
- Correcting a launch date leaves the gear's dates.
- A particulars form that was left open undoes another tab's change. If two tabs save one yacht at
  the same instant, the later save wins.
- One visit with the device's date set ahead releases holds for good.
- An older backup erases later statements, and the samples stay after a restore on a new device.
- An edit of a backup that contradicts nothing gets through, such as a changed amount. A signature
  is a typed name and an optional drawing, and doesn't prove who made it.
- A yacht that was saved with fuel above €10.00 a litre can still be signed out at that price.
- A departure that an earlier release left half done keeps its counts.
- A later check can count "Cabins and saloon" while a cabin is unexamined.
- An emptied price under Prices isn't kept as typed.
- Stet's pages are experimental, and this one has been tried only in Chromium. Tests read a
  statement's figures and lists under the print styles, and the rest of printing was only looked at.

## The code

site/src/rules/ has plain types and functions, with no page in them. site/src/fleet.stet saves the
yachts, and site/src/views/ has the screens.

| To see                                 | Read, in site/src/rules/                                  |
|----------------------------------------|-----------------------------------------------------------|
| what a crew is charged                 | damage.stet, losses.stet and statement.stet               |
| what's saved, and each change to it    | yacht.stet, and its parts in yacht/                       |
| what stops a signing                   | yacht/signing.stet and refusal.stet                       |
| holds and later checks                 | holds.stet, and later_check.stet in yacht/ and statement/ |
| settling, lowering and releasing       | follow_ups.stet in yacht/ and statement/                  |
| how much gear is aboard, and its edits | stock.stet, shortages.stet and refit.stet                 |

integrity.stet has the checks on a saved yacht. A change to it, or to a rule that it calls, has to
go on accepting what's been saved.

The page uses Stet's look, data tables, dialogs, menus, tabs, toasts, icons and file button. A
statement isn't a data table, since it's a document in a fixed order, with objections between its
lines. A list that saves its choice at once is a menus.Select, since a plain select changes at each
arrow key. It isn't a combobox, since two taps are quicker than typing on a phone.
