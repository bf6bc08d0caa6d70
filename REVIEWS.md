# Reviews

## 9 Jan 2027, at 82eeeec

I read the rules and the screens, and drove the page in the test browser and in Chromium. I tried
repairs and taking them back beside holds and later checks, a price changed before a later check,
two tabs, double presses, Greek names and number formats, blank and odd text, the largest amounts,
full storage, an older backup and then the newer one again, and printing in dark mode. With 20 yachts
of 125 charters each, a screen loaded within 1.5 s and a tap took at most 0.3 s. Every statement that
I read added up to its deposit.

Each case starts from the sample yachts, on 1 Mar 2027. Whatever it doesn't mention is as before, or
as listed, with a full tank.

### Bugs, worst first

**1. A repair that was taken back costs the next crew €1,488.**

1. Sign Meltemi back with no diver for the keel, and her anchor locker jammed.
2. In the later check, grade the keel moderate and take the locker as listed. Don't sign yet.
3. Log a repair of the keel, by mistake.
4. Sign the later check, and then take the repair back.
5. Sign her out, and back with the keel moderate.

- **Right:** no charge. Without the repair, the same steps give "Already recorded" and a refund of
  €3,000.00. TICKET.md and README.md both say that a repair which was taken back never makes a later
  crew pay more than if it hadn't been logged. At the least, someone should be told that the grade
  has gone.
- **Seen:** the keel's grade is lost with no warning. The departure offers "Sound before", and the
  next crew is charged €1,488.00 for new damage. README.md says that such an answer "has to be entered
  again", but the page doesn't, and the ticket allows that only in a departure check.

**2. Two crews pay for one boathook, if its Greek name is typed again in capitals.**

1. Rename Kalypso's boathook, which Claire Dubois has paid for, to "Γάντζος".
2. Take it off the inventory, and add "ΓΑΝΤΖΟΣ": one, €40, five years' life, bought on 1 Jul 2025.
3. Sign her out counting one, and back with none.

- **Right:** it comes back as 0 of 1, and there's no charge, as happens with "γάντζος". README.md says
  that short gear comes back under its name "in capitals or not". This is a Greek base, and Greek
  drops its accents in capitals.
- **Seen:** the form treats it as new, it's logged as put aboard, and the second crew is charged
  €29.20. Likewise "ΣΩΣΙΒΙΑ" can be added beside "Σωσίβια", though no line may have another's name.

### For the owner to decide

1. **Should taking back a repair bring back the hold that it released?** Hold €1,000 for Meltemi's
   keel, log a repair of it, and take that back. A later check grades it light, and claims nothing
   where it would have claimed €558.00. The statement still says "as its repair was logged". The ticket
   says that everything is undone, and an earlier one that a signed refund never falls. The program
   keeps to the second, and its form says so.
2. **Should a departure warn of what the last return left open?** Sign Meltemi back with no dinghy
   and her anchor locker jammed. Her log says "Gear short: None", and her departure lists one dinghy.
   If that's confirmed as listed, the next crew pays €880.00 for it. Nor does a departure mention a
   later check that's filled in and unsigned: with the keel graded moderate there, it offers "Sound
   before", and the next crew pays €1,488.00.
3. **Should a charge stand for gear that a later check finds aboard?** Sign Meltemi back with 7 of 8
   towels and her galley drawers jammed. Towels count as bulky, so one is charged. A later check finds
   it in the drawers, and the statement then says both "Missing €6.84" and "8 of 8 found", until someone
   lowers the charge. README.md allows that, but SPEC.md says that gear found elsewhere aboard isn't
   missing.
4. **Should a form that was left open undo another tab's change?** Open Kalypso's particulars in two
   tabs. Save a fuel price of €1.50 in one, and afterward a new model in the other. The price is €1.95
   again, with no warning.
5. **Should an older backup be able to erase a signed statement?** Restoring one took away Tom
   Okafor's statement and its refund. The page asks first and names the yachts, but not the statements,
   and only a newer backup brings them back.

### What's called proved

In a scratch copy I made each of these slips, and all 267 claims were still proved. The tests caught
every one. README.md now gives them as only tested.

- `Hold.is_ended_by`: a departure and the seventh day release no hold.
- `Hold.awaiting`: an open hold keeps back twice its amount.
- `Comparison.with_later`: a later check ignores her log, and so can claim for recorded damage.
- `Inspection.count_aboard`: a later check's counts go on record doubled.
- `Signers.are_named`: the skipper needn't be named.

## 9 Jan 2027, second review, at f7e4fb3

I read the rules and the screens, and drove the built site in Chromium, with a mouse and with touch
at a phone's width. I left what the first review tried, and its findings are still open. I tried
half-typed counts, correcting a yacht's particulars, fuel prices as a pump shows them, a later check
over two lockers, a wrong date on the device, and gaps that README.md names.

These all worked: a tab that was frozen or left by Back while another signed, going back with a form
open, quick taps, Greek typed through an input method, two-digit years, and a three-page statement
with a long objection and a drawn signature. So did saving and restoring a 34 MB backup, of 20 yachts
with 125 charters each and every signature drawn. With those, a screen loaded in about 2 s, or 7 s
with the processor four times slower, and a tap took 0.1 s at most. I didn't try a real phone.

Each case starts from the sample yachts, on 1 Mar 2027. Whatever it doesn't mention is as before, or
as listed, with a full tank.

### Bugs, worst first

**1. A later check signs for gear as found when its count was rubbed out or mistyped.**

1. Sign Meltemi back with her anchor locker jammed, and €218.40 held for the kedge anchor.
2. In the later check, take the locker as listed. The kedge isn't there, so delete its "1", and leave
   the field empty or type the letter "o".
3. Press "Sign the check".

- **Right:** it isn't signed until the count is a number, just as the restock form refuses an empty
  count. Signing can't be undone, and the checker has taken that "1" away.
- **Seen:** it's signed as "Kedge anchor: 1 of 1 found", and the €218.40 is released for good. An
  empty field gets no message, and "o" gets "This isn't valid" only once it's signed. The check can't
  be made again. If her next departure is taken as listed, that crew pays the €218.40. The preview
  does say "1 of 1 found", but it doesn't follow a count that's being typed. At a return, an emptied
  count also goes back to its old number with no message.

**2. A typed count is lost at a reload, and its locker still counts as counted.**

1. Check Meltemi in, and take all her lockers as listed.
2. Type 0 for the dinghy, and stay in the field. Wait a few seconds, and reload.

- **Right:** the count is 0, as a note would be kept. README.md says that everything is kept "as it's
  entered".
- **Seen:** it's 1 again with no warning, and Gear still shows 7/7, so nothing prompts a recount.

### For the owner to decide

1. **Should a fuel price of €1,689 a litre be questioned?** A Greek pump shows a price as "1,689". In
   an English browser, "1.689" is refused as not valid, and "1,689" is saved as €1,689.00. Sign Kalypso
   out, and the price is locked. Back with ⅞ of a tank, her crew owes €27,024.00 and loses the whole
   €2,000.00 deposit, unless they object or the charge is lowered after signing. A Greek browser
   refuses both, with advice such as "Write 1689 or 1,6890", and then takes only 1689.
2. **Should correcting a launch date correct the gear's age?** Add a yacht launched on 1 Mar 2026, and
   correct that to 2016. All 16 lines of gear keep the mistyped date, and the form doesn't say so. A
   lost dinghy costs €968.00, where the right date at first makes it €220.00.
3. **Should gear be missing while a cabin is locked?** At Meltemi's return, give the fore cabin as
   "Locked or jammed", and count 6 of 8 lifejackets in "Cabins and saloon". The statement charges
   €130.50 for two, and also says that the cabin wasn't examined. Only a shut locker stops a charge.
4. **Should one visit with a wrong date release holds for good?** Hold €1,000 for Meltemi's keel, open
   the quay with the device set to 1 Apr, and put the date right. The hold has gone, with no question
   or notice. On 1 Mar her statement lists a release on 9 Mar, and a check that day finds moderate
   damage and claims nothing. README.md says that the release is saved, but not what that can cost.
5. **Should a departure list gear that a later check didn't find?** This goes further than the first
   review's question 2. Sign Meltemi back with her anchor and port lockers jammed, and sign a later
   check of the anchor locker alone, with no kedge. Her log says "Kedge anchor: 0", but the departure
   lists one there. Taken as listed, it costs the next crew €218.40, though README.md says that no
   later crew pays for what a later check found.
6. **Should a second crew be able to pay for what Claire Dubois has paid for?** README.md names these
   three gaps, and each happens. Kalypso came back with ¾ of a tank, which her departure's fuel step
   doesn't show, and a reading of "Full" bills the next crew €62.40. A boathook restock that's logged
   by mistake can't be taken back, and bills them €29.20. Her boathook, taken off and added again as
   "Boat hook", bills them €40.00.
7. **Should a backup's sums be checked against its own words?** Change `"cost":640.00` to 1640.00 in
   one, and it's restored. Claire Dubois's signed statement then holds €1,180.80, on a line that still
   says "€640.00 × 72%". README.md says that a changed amount gets through.
8. **Should the samples stay after a restore on a new device?** Remove Kalypso, save a backup, and
   restore it in a new browser. The sample Kalypso is on the quay, and her €460.80 dispute is in the
   totals under Statements, until she's removed again.
