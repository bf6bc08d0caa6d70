# Reviews

## 9 Jan 2027, at 82eeeec

I read the rules and the screens, and drove the page in the test browser and in Chromium. I tried
repairs and taking them back beside holds and later checks, a price changed before a later check,
two tabs, double presses, Greek names and number formats, blank and odd text, the largest amounts,
full storage, an older backup and then the newer one again, and printing in dark mode. With 20 yachts
of 125 charters each, a screen loaded within 1.5 s and a tap took at most 0.3 s. Every statement that
I read added up to its deposit.

Each case starts from the sample yachts, on 1 Mar 2027. Whatever it doesn't mention is as before, or
as listed, with a full tank.

### Bugs, worst first

**1. A repair that was taken back costs the next crew €1,488.**

1. Sign Meltemi back with no diver for the keel, and her anchor locker jammed.
2. In the later check, grade the keel moderate and take the locker as listed. Don't sign yet.
3. Log a repair of the keel, by mistake.
4. Sign the later check, and then take the repair back.
5. Sign her out, and back with the keel moderate.

- **Right:** no charge. Without the repair, the same steps give "Already recorded" and a refund of
  €3,000.00. TICKET.md and README.md both say that a repair which was taken back never makes a later
  crew pay more than if it hadn't been logged. At the least, someone should be told that the grade
  has gone.
- **Seen:** the keel's grade is lost with no warning. The departure offers "Sound before", and the
  next crew is charged €1,488.00 for new damage. README.md says that such an answer "has to be entered
  again", but the page doesn't, and the ticket allows that only in a departure check.

**2. Two crews pay for one boathook, if its Greek name is typed again in capitals.**

1. Rename Kalypso's boathook, which Claire Dubois has paid for, to "Γάντζος".
2. Take it off the inventory, and add "ΓΑΝΤΖΟΣ": one, €40, five years' life, bought on 1 Jul 2025.
3. Sign her out counting one, and back with none.

- **Right:** it comes back as 0 of 1, and there's no charge, as happens with "γάντζος". README.md says
  that short gear comes back under its name "in capitals or not". This is a Greek base, and Greek
  drops its accents in capitals.
- **Seen:** the form treats it as new, it's logged as put aboard, and the second crew is charged
  €29.20. Likewise "ΣΩΣΙΒΙΑ" can be added beside "Σωσίβια", though no line may have another's name.

### For the owner to decide

1. **Should taking back a repair bring back the hold that it released?** Hold €1,000 for Meltemi's
   keel, log a repair of it, and take that back. A later check grades it light, and claims nothing
   where it would have claimed €558.00. The statement still says "as its repair was logged". The ticket
   says that everything is undone, and an earlier one that a signed refund never falls. The program
   keeps to the second, and its form says so.
2. **Should a departure warn of what the last return left open?** Sign Meltemi back with no dinghy
   and her anchor locker jammed. Her log says "Gear short: None", and her departure lists one dinghy.
   If that's confirmed as listed, the next crew pays €880.00 for it. Nor does a departure mention a
   later check that's filled in and unsigned: with the keel graded moderate there, it offers "Sound
   before", and the next crew pays €1,488.00.
3. **Should a charge stand for gear that a later check finds aboard?** Sign Meltemi back with 7 of 8
   towels and her galley drawers jammed. Towels count as bulky, so one is charged. A later check finds
   it in the drawers, and the statement then says both "Missing €6.84" and "8 of 8 found", until someone
   lowers the charge. README.md allows that, but SPEC.md says that gear found elsewhere aboard isn't
   missing.
4. **Should a form that was left open undo another tab's change?** Open Kalypso's particulars in two
   tabs. Save a fuel price of €1.50 in one, and afterward a new model in the other. The price is €1.95
   again, with no warning.
5. **Should an older backup be able to erase a signed statement?** Restoring one took away Tom
   Okafor's statement and its refund. The page asks first and names the yachts, but not the statements,
   and only a newer backup brings them back.

### What's called proved

In a scratch copy I made each of these slips, and all 267 claims were still proved. The tests caught
every one. README.md now gives them as only tested.

- `Hold.is_ended_by`: a departure and the seventh day release no hold.
- `Hold.awaiting`: an open hold keeps back twice its amount.
- `Comparison.with_later`: a later check ignores her log, and so can claim for recorded damage.
- `Inspection.count_aboard`: a later check's counts go on record doubled.
- `Signers.are_named`: the skipper needn't be named.
