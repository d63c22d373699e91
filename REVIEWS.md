# Reviews

## 2027-01-07, at 10e0b12

Two bugs, both in reading the files. None was found in the calculation or the reports.

### What was tried

- About 7,300 random seasons against a separate model in exact fractions, in runs of up to four years
  with the balances fed back. They had ties, caps of 0, transfers at and just past their limits,
  newcomers and closed accounts. All four commands agreed with it, and so did the holder that each
  refusal named. Every sum on every statement was redone.
- 4,000 odd names (formula signs, quotes, accents, invisible characters), through `--holder` and into
  the next season. None lost its debt.
- Odd numbers, the 64-bit limits, encodings, line endings, quotes, files cut short or doubled, links,
  odd paths, a full disk, and the program's own output as its input. Nothing panicked.
- 200,000 holders with 2 million landings, 100,000 groups, and 1,000 forms. No command took 7 s.

### Bug 1: stray quotes can still lose a landing or a transfer, with exit code 0

In the example, use this landings.csv, which has ditto marks in three ignored columns:

    season,holder,form,weight_kg,port,vessel,buyer
    2026,Cormorant Ltd,gutted,60000,Lerwick,Shag,Hay
    2026,Cormorant Ltd,gutted,60400.5,",","
    2026,Cormorant Ltd,filleted,18200,",","

**Right:** a refusal at line 3, as there is with ditto marks in one column. Rule 7 in NOTES.md says
that a mistake is never skipped, and a cell that has swallowed a row is meant to be refused. With all
three rows counted, Cormorant landed 188,189 kg, is docked 6,689, and gets 178,766.

**Seen:** no message, and the last row is lost. Cormorant landed 140,869 kg, carries over 18,150, and
gets 203,605, which is 24,839 kg too many.

The same marks in transfers.csv lost the second of two leases. This landings.csv also gives 203,605,
though it's refused once the comma after "late" is removed:

    season,holder,form,weight_kg,note
    2026,Cormorant Ltd,gutted,120400.5,"late, see log
    2026,Cormorant Ltd,filleted,18200,mesh 6"

It takes a file that was typed by hand, since a spreadsheet would escape the quotes.

### Bug 2: a no-break space after the heading `closed` drops every mark, with exit code 0

Close Fulmar Boats as README.md shows, but end the heading `closed` with a no-break space (U+00A0),
as pasted text may. A zero-width space (U+200B) does the same.

**Right:** the account is closed, or else the file is refused. The heading isn't misspelled to anyone
who looks at it. A plain space there is ignored, and so is a no-break space beside `yes` or in a name.

**Seen:** no message. Fulmar is issued 15,800 kg of carryover, keeps its row in `balances`, and its
statement doesn't say that it's closed.

### For the owner to decide

README.md or NOTES.md names each of these gaps. The figures are from the example.

1. **A file that's cut short in its last figure is accepted.** If holders.csv loses its last two
   bytes, Jon Dunn's 855 shares are 85, and he gets 35,418 kg for 114,510. The same cut in season.csv
   makes the carryover 1%, and in groups.csv makes a cap 2%. Should a last row need its line ending?
2. **Landings that are pasted in twice are charged twice.** All allocations together fall from
   983,670 kg to 232,348. Should a landing have a reference that can't be repeated?
3. **A weight of "98.000" is 98 kg.** Aurora Trawl gets 11,411 kg too many.
4. **Without totals in last_season.csv, a debt can be lost.** Ida Dunn's 9,400 kg goes unnoticed if
   it's changed to 94 or 0, or if she's deleted from every sheet. With only headings there and in
   landings.csv, all debts go. Should totals be required after a first season?
5. **A forgotten transfers.csv, or a heading such as `closed?`, is ignored.** Cormorant is docked
   6,689 kg that it had leased, or Fulmar is issued 15,800 kg. Should `summary` say how many transfers
   and closed accounts were read?
6. **A real note of several lines can be refused as a stray quote.** In a third column of groups.csv,
   "Members:" above "Aurora, Boreal, and others" stops the season. A cure for bug 1 could refuse more
   of these.
7. **A debt can be left where it's never collected.** With 0 shares, Fulmar can lease all of its
   158,007 kg to Ida. That clears her debt, gives her 15,800 kg of carryover, and leaves it owing
   118,522 kg. The owner has already accepted this, and debt taken over with 0.00000001 shares.

The open question in NOTES.md is as it says: without totals, a closed holder who's left in
holders.csv stops the next season until they're given a row or deleted.

### Smaller things

- NOTES.md says that a row of blank cells doesn't count. One with too few cells, such as a line with
  one space, is refused at its line.
- `balances FOLDER > FOLDER/last_season.csv` loses last season's balances, since the shell empties
  the file first. The run is then refused.
- The refusals of amounts that are too large to add up in the calculation name no file.
- One group's cap can cost another a spare kilogram. With 100 kg and shares of 1, 1, 3 and 3, a cap
  of 12% on the first takes the second from 13 kg to 12. That's within rule 5, but README.md said
  that it was proved never to happen.
