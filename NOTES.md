# Notes

## Rules that must always hold

1. Base allocations plus the reserve equal the allowable catch exactly.
2. No ownership group's base allocation exceeds its cap.
3. No overrun is written off or charged twice. What can't be deducted this season is carried
   forward in full, and nobody's allocation goes below zero. A landing counts only in opening the
   season after its own. Losing one holder's row from a last_season.csv of several rows never writes
   off their debt unnoticed while holders.csv lists them.
4. Nobody carries over more than they left unused, or more than the limit. However holders trade,
   their carryover together never exceeds carryover_percent of last season's allocations together.
5. Every group gets its share, and every holder their part of that, each to within a kilogram. Only
   its cap holds a group back, and fish goes to the reserve beyond what was set aside only when no
   group can take it.
6. A statement shows every step and every rounding that led to the holder's final kilograms.
7. A mistake in the files stops the run, and is never guessed at or skipped. Unless the run is
   refused, every line of a sheet is read as its own row or is blank, a figure of whole kilograms is
   read as exactly its digits, and the landings add up to any total weight that was entered.
8. Transfers never make or lose a kilogram: all holders' balances add up to the same with them as
   without.
9. Neither a transfer nor closing an account changes a base allocation or the reserve, and closing
   an account changes no other holder's kilograms.

## Other rules

These are the rules that neither SPEC.md nor README.md gives.

### Sharing and settling

- Carryover can take a group's final kilograms above its cap, and the fishery's above the allowable
  catch. An overrun makes no room under a cap, and what's deducted goes to nobody.
- Shares are relative, so percentages that add up to 97 are scaled up, and the missing 3 don't go to
  the reserve.
- A season in which nobody holds shares is refused. A group may have no holders.
- Groups are rounded, and then their holders, so a holder can end up over a kilogram from their
  exact share. With 100 kg, and groups holding 5 and 1 + 20 + 1 shares, the holder of 20 gets 73 for
  an exact 74.07.
- Holders are settled one by one. Without a transfer, one's unused allowance doesn't cover another's
  overrun, even in the same group. An overrun bears no penalty or interest.
- A holder with 0 shares has no base allocation, but keeps any carryover unless their account is
  closed. They keep any debt too, unless transfers.csv hands it over. That's so even if they only
  moved their shares to another company in the same group, and nothing is deducted while they hold
  none.
- The `closed` mark isn't remembered. A holder who's later unmarked is like a newcomer.

### Reading the files

- A row whose cells are all blank is skipped, but it's refused if it's above the headings or has the
  wrong number of cells. A line with nothing at all on it is skipped anywhere.
- A line break in a cell is an LF or a CR, even in a row that's otherwise blank. Other separators,
  such as U+2028, end no line, and are allowed in an ignored cell.
- No two columns may have headings that match, even if they're ignored.
- A number has no sign, exponent or thousands separator. In a weight, a share, a factor or a
  percentage, too many decimal places are refused, and not rounded, unless the extra ones are zeros.
- Amounts that 64 bits can't hold are refused: about 92 billion shares in all, 922 billion
  kilograms landed by one holder, or 9 billion billion in one of a holder's totals of transfers.
- A landing's season column alone says when it counts. Dates are ignored, and two equal rows are two
  landings.
- A holder with landings needs a row in last_season.csv, even if their allocation was 0. Every form
  that's landed needs a factor, including whole fish.
- A last_season.csv with a column of totals needs at least one row.
- A transfers.csv with no headings is a mistake, and one that's a link to nothing can't be read.
  Neither counts as absent. No file can be a link that leads out of the season's folder.

### Names

- The "order of name" goes character by character, so h10 comes before h2, and Zed before Ása.
- Accents count in a name, whether they're typed apart or not, except for a dot above an i.
- The invisible characters that names and headings ignore are those that Unicode calls "default
  ignorable". A control character isn't one.
- Anything but an accent or an invisible character keeps a Latin letter apart from a Greek or
  Cyrillic one, even a hyphen or a digit. Greek may be next to Cyrillic.
- In `balances` and `settlement`, a name that a spreadsheet would run as a formula gets a ' before
  it. So an apostrophe of any kind that doesn't follow a word is ignored when names are matched.

### Statements

- A statement names no other holder or group. It does show the totals of each round.
- A holder with any transfer has all four totals and what they held on their statement, even those
  that are 0 or that cancel out.
- If `--holder` is given twice, the last one counts.

### Which mistake is reported

- The run stops at the first mistake, and prints nothing else. It names the file and any line,
  except for shares or kilograms that prove too large once the sheets have been read.
- A wrong total weight is reported after any bad row of landings.csv, and before its having no rows,
  or anything in transfers.csv.
- A bad row in any sheet is reported before a broken limit on transfers, and that before an account
  that can't be closed. The holder who's named for either is the first in order of name in the whole
  fishery, whatever their group.
- A holder who breaks several limits is told of the first that README.md lists. One who can't be
  closed for both their shares and an overrun is told of the shares.
