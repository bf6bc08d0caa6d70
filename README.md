# Handback

A return inspection for a charter base. It compares a yacht with her earlier signed inspections and
repairs, decides what can fairly be charged to the crew that has just come back, and produces a
deposit statement with room for the skipper's objections.

It's a web page with no server, written in Stet. Stet's pages are experimental, and this one has
been tried only in Chromium.

    stet run        # serves it, and prints its address
    stet test       # runs the tests, some of them in Chromium
    stet prove      # proves the claims
    stet release    # writes the site to site/dist

Serve site/dist at the top of a site, with index.html as the answer to any other path, since each
screen has its own address.

## Using it

A first visit has three sample yachts. Thalassa is in the middle of her inspection, so start there.

1. **Check her in.** Grade each part on the blueprint, count the lockers and read the fuel gauge.
   Say why if something couldn't be examined. The refund follows as you go, and so does the hour.
2. **Review.** Each line says why it's charged or let off. The skipper can object to any charge,
   which holds that money. Then sign and print, and settle any dispute later.
3. **Log repairs and restocks** in her logbook, which also has her inventory and prices.
4. **Check her out** to the next crew, on the same form.

Everything is kept in the browser, as it's entered. The quay has buttons to save and restore a
backup. A signature is a typed name and an optional drawing, and doesn't prove who made it.

## The rules

The brief's rules are that the crew is never charged for what wasn't checked at departure or was
already recorded in the same condition, that gear found elsewhere aboard isn't missing, and that
charges, money held and the refund add up exactly to the deposit. Where it's silent, these were
decided:

- **Damage** is one grade for each of 19 parts: sound, wear, light, moderate or severe. The last
  three cost 15%, 40% and 100% of the part's price, and worsened damage costs the difference. So a
  second scratch on a scratched part is charged only if it raises the grade.
- **Old damage and old shortages stand** until a repair or a restock is logged, even if a later
  inspection overlooks them.
- **Nothing is charged or held for what couldn't be examined at the return.** Gear isn't missing
  while a locker that could hold it is shut. Bulky gear can't be in a drawer or the chart table.
- **Age** takes a price down evenly over the thing's life, to a fifth. It's counted in whole months,
  on the day that she left. Renewing a part starts its age again, and restocking gear doesn't.
- **Fuel** is owed back to the level that she left with, in whole litres. All rounding is down.
- **The deposit is the limit.** Undisputed charges come out of it first, then what's disputed is
  held, and anything beyond it is waived. A dispute is settled once, for at most what was claimed.
- **While she's on charter,** her log, inventory and prices are locked.

## What's proved

These hold for every log and every pair of inspections. The claims are in site/src/rules/.

- A part is chargeable exactly when it was examined both times, and is now damaged beyond wear, and
  worse than at departure and than every grade signed for since its last repair. Its charge is never
  more than its price.
- Gear is chargeable exactly when all the lockers together hold fewer than were seen at departure,
  and fewer than at each earlier full count plus the restocks since, and no locker that could hide
  it is shut. The crew is charged for just that shortfall.
- Fuel is chargeable exactly when the gauge was read both times and has dropped.
- No part, line of the inventory or tank is judged twice, and a return that's recorded just as the
  departure was costs nothing.
- Charges, money held and the refund add up to the deposit, and none is below zero. A disputed line
  isn't charged. The crew never loses more than the findings come to, and settling a dispute never
  lowers the refund.
- Age never raises a price, or takes it below a fifth.
- A statement that's signed is for that charter's deposit, and charges only for what's chargeable.
  That it's the one that was shown is checked at each signing.
- Signing, repairing and restocking only add to the log. A repair or a change of prices is refused
  while she's on charter.

The proofs say nothing of sums too large for 64 bits, which the forms' limits rule out. They also
don't cover the statements in a backup that has been edited by hand.

## What's only tested

- The small lookups that the claims share with the code: reading a grade or a count from a sheet,
  which lockers can hold what, and which entries are repairs, restocks or full counts.
- Ages, and the amounts that reach a statement, against sums worked out by hand.
- The words on a statement, and the counts that a locker starts with.
- All that the page shows and does. Page tests read back its figures, lists and drawings, and try
  reloads, two tabs at once, mistakes in forms, backups, a phone's width and random use.

Printing was only looked at. If two tabs change the same yacht at the same instant, the later save
wins.

## The code

site/src/rules/ has plain types and functions, with no page in them. Read damage.stet, losses.stet
and statement.stet first. site/src/fleet.stet saves the yachts, and site/src/views/ has the screens.

It uses Stet's look, data tables, dialogs, tabs, toasts, icons and file button. A statement's lines
aren't a data table, since they're a document in a fixed order, with objections written between
them. "Also found here" is a plain select and not a combobox, since its list is short and a phone's
own picker is quicker than typing.
