# Reviews

## 2027-01-07, at 10e0b12

Two bugs, both in reading the files. None was found in the calculation or the reports.

### What was tried

- About 7,300 random seasons against a separate model in exact fractions, in runs of up to four years
  with the balances fed back. They had ties, caps of 0, transfers at and just past their limits,
  newcomers and closed accounts. All four commands agreed with it, and so did the holder that each
  refusal named. Every sum on every statement was redone.
- 4,000 odd names (formula signs, quotes, accents, invisible characters), through `--holder` and into
  the next season. None lost its debt.
- Odd numbers, the 64-bit limits, encodings, line endings, quotes, files cut short or doubled, links,
  odd paths, a full disk, and the program's own output as its input. Nothing panicked.
- 200,000 holders with 2 million landings, 100,000 groups, and 1,000 forms. No command took 7 s.

### Bug 1: stray quotes can still lose a landing or a transfer, with exit code 0

In the example, use this landings.csv, which has ditto marks in three ignored columns:

    season,holder,form,weight_kg,port,vessel,buyer
    2026,Cormorant Ltd,gutted,60000,Lerwick,Shag,Hay
    2026,Cormorant Ltd,gutted,60400.5,",","
    2026,Cormorant Ltd,filleted,18200,",","

**Right:** a refusal at line 3, as there is with ditto marks in one column. Rule 7 in NOTES.md says
that a mistake is never skipped, and a cell that has swallowed a row is meant to be refused. With all
three rows counted, Cormorant landed 188,189 kg, is docked 6,689, and gets 178,766.

**Seen:** no message, and the last row is lost. Cormorant landed 140,869 kg, carries over 18,150, and
gets 203,605, which is 24,839 kg too many.

The same marks in transfers.csv lost the second of two leases. This landings.csv also gives 203,605,
though it's refused once the comma after "late" is removed:

    season,holder,form,weight_kg,note
    2026,Cormorant Ltd,gutted,120400.5,"late, see log
    2026,Cormorant Ltd,filleted,18200,mesh 6"

It takes a file that was typed by hand, since a spreadsheet would escape the quotes.

### Bug 2: a no-break space after the heading `closed` drops every mark, with exit code 0

Close Fulmar Boats as README.md shows, but end the heading `closed` with a no-break space (U+00A0),
as pasted text may. A zero-width space (U+200B) does the same.

**Right:** the account is closed, or else the file is refused. The heading isn't misspelled to anyone
who looks at it. A plain space there is ignored, and so is a no-break space beside `yes` or in a name.

**Seen:** no message. Fulmar is issued 15,800 kg of carryover, keeps its row in `balances`, and its
statement doesn't say that it's closed.

### For the owner to decide

README.md or NOTES.md names each of these gaps. The figures are from the example.

1. **A file that's cut short in its last figure is accepted.** If holders.csv loses its last two
   bytes, Jon Dunn's 855 shares are 85, and he gets 35,418 kg for 114,510. The same cut in season.csv
   makes the carryover 1%, and in groups.csv makes a cap 2%. Should a last row need its line ending?
2. **Landings that are pasted in twice are charged twice.** All allocations together fall from
   983,670 kg to 232,348. Should a landing have a reference that can't be repeated?
3. **A weight of "98.000" is 98 kg.** Aurora Trawl gets 11,411 kg too many.
4. **Without totals in last_season.csv, a debt can be lost.** Ida Dunn's 9,400 kg goes unnoticed if
   it's changed to 94 or 0, or if she's deleted from every sheet. With only headings there and in
   landings.csv, all debts go. Should totals be required after a first season?
5. **A forgotten transfers.csv, or a heading such as `closed?`, is ignored.** Cormorant is docked
   6,689 kg that it had leased, or Fulmar is issued 15,800 kg. Should `summary` say how many transfers
   and closed accounts were read?
6. **A real note of several lines can be refused as a stray quote.** In a third column of groups.csv,
   "Members:" above "Aurora, Boreal, and others" stops the season. A cure for bug 1 could refuse more
   of these.
7. **A debt can be left where it's never collected.** With 0 shares, Fulmar can lease all of its
   158,007 kg to Ida. That clears her debt, gives her 15,800 kg of carryover, and leaves it owing
   118,522 kg. The owner has already accepted this, and debt taken over with 0.00000001 shares.

The open question in NOTES.md is as it says: without totals, a closed holder who's left in
holders.csv stops the next season until they're given a row or deleted.

### Smaller things

- NOTES.md says that a row of blank cells doesn't count. One with too few cells, such as a line with
  one space, is refused at its line.
- `balances FOLDER > FOLDER/last_season.csv` loses last season's balances, since the shell empties
  the file first. The run is then refused.
- The refusals of amounts that are too large to add up in the calculation name no file.
- One group's cap can cost another a spare kilogram. With 100 kg and shares of 1, 1, 3 and 3, a cap
  of 12% on the first takes the second from 13 kg to 12. That's within rule 5, but README.md said
  that it was proved never to happen.

## 2027-01-07, a second review, at 5a177ba

One small bug, in matching names. The code hasn't changed since the review above, so its two bugs
still stand, and both matter more than this one.

### What was tried

- 144,000 Unicode characters, each in ten names with and without formula signs, through `balances`
  and into the next season. No debt was lost or moved. Then each of them in its other cases, and with
  its accents typed apart. Only the one in bug 3 failed to match.
- 6,000 copies of one season as a spreadsheet might save it, with shuffled columns, blank headings
  and awkward notes. All gave the same reports, but for two that were refused as in gap 6 above.
- 20,000 copies with one or two random typing slips. None panicked or lost a row. An answer changed
  only where the slip left another valid figure, respelled a name, or spoiled the heading `closed`.
- The release, built as README.md says. It agreed with `stet build` on all 26,000.
- Signals, a slow reader, a closed or limited output, and a pipe in place of a file. Output that was
  cut short never had exit code 0. A file that's replaced during a run, for which see gap 10.
- 200,000 tied holders or groups, 2 million transfers, 16,000 columns, a million blank rows, and
  cells of megabytes. No command took 3 s.

### Bug 3: a Turkish name in capitals is another name, so a group can get two caps

In the example, replace the row of Northern Seafoods in groups.csv with these two. In holders.csv,
put Aurora Trawl in the first and Boreal Fishing in the second.

    Kılıç,30
    KILIÇ,30

**Right:** a refusal, since the group is listed twice, as there is for `Isik` and `ISIK`. NOTES.md
says that names match whatever their case, and KILIÇ is Kılıç in capitals.

**Seen:** no message, and exit code 0. The group gets 432,066 kg against a cap of 300,000, and the
other groups lose the 132,066. `İpek` and `ipek` do the same.

It also refuses good input. If Ida Dunn is renamed `Ida Kılıç`, a landing by `IDA KILIÇ` stops the
season, and `--holder "IDA KILIÇ"` says that she isn't in holders.csv.

It takes a name with a dotless ı or a dotted İ, and the wrong answer also takes a repeated row.

### For the owner to decide

These follow the seven above, and all have exit code 0. The figures are from the example.

8. **Nothing says which stock a sheet is for.** With a `species` column in landings.csv, 40,000 kg of
   haddock among the cod is charged as cod, and Gannet Lines gets 45,715 kg for 85,715. So is a row
   that another column marks as cancelled. No report names the stock either. Should season.csv?
9. **The totals don't notice a debt that has moved.** Sort the holder column of the printed balances
   by itself, as a spreadsheet allows. In 2028, Aurora Trawl is docked Ida Dunn's 1,474 kg, and Ida
   gets 30,508 kg for 11,249. Should a row have a check that ties its figures to its name?
10. **A landings.csv that's incomplete is accepted.** Without its last four rows, 36,562 kg too many
    are issued. Requiring a line ending, as in gap 1, wouldn't catch that. It also happened in 8 of
    150 runs while a large file was being rewritten in place, and in none where a whole file was
    renamed over it. Should staff enter the number of landings, or their total weight?
11. **Names that differ only in the kind of hyphen or apostrophe are two names.** `Northern Co-op`
    with a plain hyphen and with a no-break one (U+2011) look the same, and get a cap each, with the
    figures of bug 3. So do `O'Neil` and `O’Neil`. Should they match?
12. **An unquoted thousands separator can spill into an ignored column.** Under the headings
    `season,date,holder,form,weight_kg,note`, a row typed as `…,Aurora Trawl,gutted,98,000` is 98 kg
    with a note of 000. Aurora gets 11,411 kg too many.
13. **A catch of 0 still issues carryover.** With the catch and the reserve at 0, three holders get
    28,079 kg. Staff have to set carryover_percent to 0 too, and then it lapses. Is that what a closed
    fishery should do?
14. **Moving shares within a group escapes a deduction.** If Ida's go to Jon with no transfer of debt,
    the Dunns are issued 127,233 kg for 114,510, and nothing is taken off her 14,197 kg. NOTES.md has
    this as a rule. Should `summary` point out a debt with no shares behind it?

### Smaller things

- With `--holder` given twice, only the last one's statement is printed, and nothing says so.
- A row of blank cells above the headings is refused with "there's no holder column", though NOTES.md
  says that such a row doesn't count. A file with semicolons for commas gets the same message.
- A name with a left-to-right mark (U+200E) is refused for a control character, though NOTES.md says
  that invisible characters are ignored.
- A file that isn't UTF-8 is refused without the line of its first bad character.
