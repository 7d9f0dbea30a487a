# Reviews

## 2027-01-09, of 621cc0d

Everything below was seen in the built page, in Chromium. Each case starts from these records, imported as a CSV, with the limits that the page starts with.

    vehicle,axles,position,serial,size,tread_mm,odometer_km
    T1,S2-D4,1L,MX730417,315/80R22.5,9.0,100000
    T1,S2-D4,1R,GY271049,315/80R22.5,4.0,100000
    T1,S2-D4,2LO,DA100001,315/80R22.5,12.0,100000
    T1,S2-D4,2LI,DB200002,315/80R22.5,8.0,100000
    R1,T2-T2,1L,BR518206,315/80R22.5,10.0,100000
    ,,,SA500001,315/80R22.5,15.0,
    ,,,SB600002,315/80R22.5,9.0,

### Bugs, worst first

**1. Closing an audit takes a worn-out tire off "Change now".**

- Input: enter T1's odometer as 120,000, read T1 1L as `MX730417` with 7.4, and close. The report has T1 1R as "Change now", 2.4 mm estimated. Press "Show the workshop list as it stands now".
- Right answer: T1 1R is still "Change now", with 2.4. An unchecked tire loses the usual wear over "any known distance since", and 20,000 km are known: it was measured at 100,000, and the yard says of T1 "Last recorded at 120,000 km".
- What it did: T1 1R is "Change soon", with "4.0 mm estimated" and 12,500 km left, there and in the yard. If R1 alone is then read and that audit is closed, the new report says the same, and replaces the one that had the "Change now" row. With T1 at 150,000, a steer tire that was estimated at 0.0 is given the same 12,500 km.

**2. A reading of the worn tire is written into the record of the spare that replaced it.**

- Input: enter T1's odometer as 110,000, read T1 1R as `GY271049` with 3.0, and close. In the next audit, with no odometer entered, read T1 1R with a blank serial and 3.0. Press "Mark as fitted" on the report's T1 1R row, and close again.
- Right answer: SA500001 keeps its 15.0, since nobody measured it. README.md says that such a wheel "has to be read again", so the page should ask for that, or at least say so.
- What it did: the old reading became SA500001, "In place". Closing asked only whether 3.0 was a slip, and recorded SA500001 with 3.0. A true reading of it with 14.9 is then sent back, as tread that has grown.
- If the second reading is `GY271049` instead, it becomes a move from the store, which "Confirm all moves" accepts. Closing then puts the worn tire back on T1 1R, and lists SA500001 as unaccounted for.

**3. Picking another position in a tire's dialog, and then its own again, changes its odometer reading.**

- Input: close the audit of bug 1, and enter T1's odometer as 120,000 again, so that T1 1R is "Change now". Edit GY271049, press Down and then Up in "Position", and save.
- Right answer: the record is as it was, 4.0 mm at 100,000 km, since the tire hasn't moved and nothing was typed.
- What it did: "Odometer then" became 120,000, and was saved. The 20,000 km of wear are forgotten, and the wheel drops to "Change soon".

### For the owner to decide

These follow a ticket or README.md, but could hurt a user.

- **Should a tire that came off as worn out be proposed as a spare?** One that was only estimated goes to the store with its old tread. Enter T1's odometer as 200,000, read T1 2LO as `DA100001` with 4.0, close, and press both buttons. MX730417 came off at 1.0 estimated. Read R1 1L as `BR518206` with 1.0, and its spare is "MX730417, 9.0 mm", with no warning.
- **Should a press be refused if the open audit has found the spare on another wheel?** After the first closing of bug 2, read R1 1R as `SA500001` with 15.0, and confirm it. The press for T1 1R is accepted, and the row says "Fitted". The next closing warns, and then leaves T1 1R with no tire and GY271049 in the store.
- **Should renaming a tire stop the press?** Read T1 1R as `QQ9*` with 2.0, confirm it as new, and close. The report says to give TAG0001's record its full serial. Once that's done, the press is refused with "The records now have QQ912345 at that wheel", though it's the same tire.
- **Should a whole serial that's one character from the missing tire's get a warning?** Read T1 1L as `MX73O417`, with the letter O, and 8.2. "Confirm all moves" accepts it as new, so one tire gets two records, and MX730417 is unaccounted for.

### What else was tried

No other bug was found in these.

- 60 random yards, with swaps, partial serials and work, were settled and closed on the page, and their 78 spares marked as fitted. The records, the unaccounted tires and "Change now" agreed with a separate model each time.
- About 20 odd CSV files: other separators and line ends, stray quotes, repeated rows, formulas, and a file cut short. Each was refused with a reason, or came back the same from an export. In a hand-written file, a lone `"` as a ditto mark in two notes joins those rows into one, as CSV says it should.
- Double clicks on Confirm, Discard and "Mark as fitted", two tabs, Undo of an import, full storage, a save cut short, a phone's width, and printing lists of 200 rows.
- A first audit of 1,500 tires that all needed tags, and a second one. The slowest step, "Confirm all moves", took 3.4 seconds.
