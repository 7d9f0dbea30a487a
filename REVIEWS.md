# Reviews

Bugs 1, 2, 4 and 5 have since been fixed, and the three questions about spares that came off, were found elsewhere or got a stale odometer are settled. README.md has the rest under "Known limits".

## 2027-01-09, of 621cc0d

Everything below was seen in the built page, in Chromium. Each case starts from these records, imported as a CSV, with the limits that the page starts with.

    vehicle,axles,position,serial,size,tread_mm,odometer_km
    T1,S2-D4,1L,MX730417,315/80R22.5,9.0,100000
    T1,S2-D4,1R,GY271049,315/80R22.5,4.0,100000
    T1,S2-D4,2LO,DA100001,315/80R22.5,12.0,100000
    T1,S2-D4,2LI,DB200002,315/80R22.5,8.0,100000
    R1,T2-T2,1L,BR518206,315/80R22.5,10.0,100000
    ,,,SA500001,315/80R22.5,15.0,
    ,,,SB600002,315/80R22.5,9.0,

### Bugs, worst first

**1. Closing an audit takes a worn-out tire off "Change now".**

- Input: enter T1's odometer as 120,000, read T1 1L as `MX730417` with 7.4, and close. The report has T1 1R as "Change now", 2.4 mm estimated. Press "Show the workshop list as it stands now".
- Right answer: T1 1R is still "Change now", with 2.4. An unchecked tire loses the usual wear over "any known distance since", and 20,000 km are known: it was measured at 100,000, and the yard says of T1 "Last recorded at 120,000 km".
- What it did: T1 1R is "Change soon", with "4.0 mm estimated" and 12,500 km left, there and in the yard. If R1 alone is then read and that audit is closed, the new report says the same, and replaces the one that had the "Change now" row. With T1 at 150,000, a steer tire that was estimated at 0.0 is given the same 12,500 km.

**2. A reading of the worn tire is written into the record of the spare that replaced it.**

- Input: enter T1's odometer as 110,000, read T1 1R as `GY271049` with 3.0, and close. In the next audit, with no odometer entered, read T1 1R with a blank serial and 3.0. Press "Mark as fitted" on the report's T1 1R row, and close again.
- Right answer: SA500001 keeps its 15.0, since nobody measured it. README.md says that such a wheel "has to be read again", so the page should ask for that, or at least say so.
- What it did: the old reading became SA500001, "In place". Closing asked only whether 3.0 was a slip, and recorded SA500001 with 3.0. A true reading of it with 14.9 is then sent back, as tread that has grown.
- If the second reading is `GY271049` instead, it becomes a move from the store, which "Confirm all moves" accepts. Closing then puts the worn tire back on T1 1R, and lists SA500001 as unaccounted for.

**3. Picking another position in a tire's dialog, and then its own again, changes its odometer reading.**

- Input: close the audit of bug 1, and enter T1's odometer as 120,000 again, so that T1 1R is "Change now". Edit GY271049, press Down and then Up in "Position", and save.
- Right answer: the record is as it was, 4.0 mm at 100,000 km, since the tire hasn't moved and nothing was typed.
- What it did: "Odometer then" became 120,000, and was saved. The 20,000 km of wear are forgotten, and the wheel drops to "Change soon".

### For the owner to decide

These follow a ticket or README.md, but could hurt a user.

- **Should a tire that came off as worn out be proposed as a spare?** One that was only estimated goes to the store with its old tread. Enter T1's odometer as 200,000, read T1 2LO as `DA100001` with 4.0, close, and press both buttons. MX730417 came off at 1.0 estimated. Read R1 1L as `BR518206` with 1.0, and its spare is "MX730417, 9.0 mm", with no warning.
- **Should a press be refused if the open audit has found the spare on another wheel?** After the first closing of bug 2, read R1 1R as `SA500001` with 15.0, and confirm it. The press for T1 1R is accepted, and the row says "Fitted". The next closing warns, and then leaves T1 1R with no tire and GY271049 in the store.
- **Should renaming a tire stop the press?** Read T1 1R as `QQ9*` with 2.0, confirm it as new, and close. The report says to give TAG0001's record its full serial. Once that's done, the press is refused with "The records now have QQ912345 at that wheel", though it's the same tire.
- **Should a whole serial that's one character from the missing tire's get a warning?** Read T1 1L as `MX73O417`, with the letter O, and 8.2. "Confirm all moves" accepts it as new, so one tire gets two records, and MX730417 is unaccounted for.

### What else was tried

No other bug was found in these.

- 60 random yards, with swaps, partial serials and work, were settled and closed on the page, and their 78 spares marked as fitted. The records, the unaccounted tires and "Change now" agreed with a separate model each time.
- About 20 odd CSV files: other separators and line ends, stray quotes, repeated rows, formulas, and a file cut short. Each was refused with a reason, or came back the same from an export. In a hand-written file, a lone `"` as a ditto mark in two notes joins those rows into one, as CSV says it should.
- Double clicks on Confirm, Discard and "Mark as fitted", two tabs, Undo of an import, full storage, a save cut short, a phone's width, and printing lists of 200 rows.
- A first audit of 1,500 tires that all needed tags, and a second one. The slowest step, "Confirm all moves", took 3.4 seconds.

## 2027-01-09, a second look, of adb5973

This one looked where the first didn't: audits that skip wheels, the yard's form, older saves, crashes and large ties. Everything was seen in the built page, in Chromium, from the same records as above. The program hasn't changed, so bugs 1 to 3 are still open, and these are numbered on from them.

### Bugs, worst first

**4. Auditing one wheel makes the page miss a store tire on a wheel that was skipped.**

- Input: enter T1's odometer as 170,000, read T1 1L as `MX730417` with 3.4, and close. In the next audit, enter 180,000, and read T1 2LO as `SA*` with 8.0. Press "Confirm all moves", and close.
- Right answer: SA500001, from the store. T1 2LO was last seen at 100,000 km, so that tire may have run there for 80,000. Without the first audit, which says nothing about 2LO, the page does suggest it, with "expected 7.0–15.0".
- What it did: "No tire on record is a likely match", with no warning. Closing gave the tire a second record, TAG0001, and left SA500001 in the store with 15.0. The report proposes it as the spare for T1 1R, though it's on 2LO.
- Read as `SA5*`, it's a tie with a new tire, and SA500001 is shown with "expected 14.0–15.0, found 8.0. Unusual wear".

**5. "Confirm all moves" accepts a replacement that's marked "Unusual wear".**

- Input: enter T1's odometer as 110,000, and read T1 2LO as `SA500001` with 4.5, a slip for 14.5. Its Replacement card warns "expected 14.0–15.0, found 4.5. Unusual wear". Press "Confirm all moves", and close.
- Right answer: the move is left for a look. README.md says so of each move on a Replacement card that has "any warning about its reading". The ticket that asked for it (01e3e59) excepts only the line that the old tire is unaccounted for.
- What it did: it confirmed the move, and closing recorded 4.5 without mentioning it. A true reading of 14.5 is then sent back, as tread that has grown.

**6. The `?` and `*` buttons ignore the cursor, and so change what the reading means.**

- Input: read T1 1L as `0417` with 8.2, and open that wheel again. The page says "If it's only a part, type `*0417*`". Put the cursor before the 0, press the `*` button, and save.
- Right answer: `*0417`, which is MX730417, in place. The buttons stand in for keys that a phone hides, so they should type where the cursor is.
- What it did: `0417*`. The warning goes, so "Confirm all moves" accepts it as a new tire, and MX730417 ends up unaccounted for. Likewise, `?` pressed after the 7 of `MX70417` gives `MX70417?`.

**7. A click on "Save reading" is lost if the odometer has just been typed.**

- Input: with no odometer entered, type `MX730417` and 8.2 at T1 1L. Click "Enter the odometer", type 110000, and click the middle of "Save reading" with a mouse.
- Right answer: the reading is saved, as it is by a tap on a phone, or if T1 had an odometer already.
- What it did: the wheel stayed "Not saved" and "Not checked". What was typed is kept, so little is lost.

### For the owner to decide

These follow a ticket or README.md, but could hurt a user.

- **Should a retread stay off steer axles after it has been audited?** Closing uses up the work, and nothing then says that the tire is a retread. Record DA100001 as retreaded to 16.0, read it at T1 2LO with 15.5, close, and move it to the store. Read T1 1R as `GY271049` with 2.5, and the spare for that steer wheel is DA100001.
- **Should a fitted spare get the odometer that the audit entered?** The highest on record can be wrong either way. Enter T1's as 250,000, read only R1 1L, close, and press T1 1L's button. The new SA500001 gets 100,000 km, and at 250,000 is already "Change now", with 3.0 estimated. Or enter 5,000, as for a replaced odometer, read T1 1R as `GY271049` with 2.5, close and press. It gets 100,000 again, and 90,000 km later is still estimated at 15.0.
- **Should closing ask about unusual wear on a tire that's in place?** Enter T1's odometer as 110,000, and read T1 2LO as `DA100001` with 7.1, where 11.0 is expected. The form moves on with a green "In place", and neither Moves nor closing mentions it, though the tread can't grow back from a slip.
- **Should the list as it stands keep off the spares that the closed report has promised?** Read T1 1R as `GY271049` with 2.5, and close. Then read R1 1L as `BR518206` with 1.0. Report shows SA500001 for R1 1L in one list, and for T1 1R in the other.
- **Should a tagged tire remember all that has been read of it?** Confirm `QQ9*` with 12.0 as new at T1 1L, and close. Read it as `*4567` with 11.8, and close. `ZZ14567` with 11.6 is then "In place", with nothing to confirm, though that tire began with QQ9.
- **Does a very large tie have to be quick?** With every tire imported into the store, and every wheel read as `MX*`, saving a reading took 3 seconds with 600 tires, and 87 with 1,500. Opening the page took as long. It's an unlikely yard.

### What else was tried

No other bug was found in these.

- About 12,000 random steps over the page's controls, with some 400 closings. Nothing panicked, and about 700 changes were undone and redone exactly.
- Saves made by three older builds, in the middle of an audit, all loaded with their readings, confirmations and report. A tab left open on a build from before tags kept their readings can't read the new save, and writes over it if it's used.
- Killing the browser just after a reading, and then finishing the audit offline, from a subfolder and in another time zone.
- The report as an A4 PDF, in light and dark mode, with long names and a card of 22 moves. Names and serials that look like numbers, through a reload, an export and an import.
- 1,500 tires with swaps, read by three characters, by a batch's prefix or not at all. Saving a reading took under 2 seconds.
