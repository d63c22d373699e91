# Notes

## Open questions about the spec

None.

## Rules that must always hold

1. Base allocations plus the reserve equal the allowable catch exactly.
2. No ownership group's base allocation exceeds its cap.
3. No overrun is written off or charged twice. What can't be deducted this season is carried
   forward in full, and nobody's allocation goes below zero.
4. Nobody carries over more than they left unused, or more than the limit.
5. Every group gets its share, and every holder their part of that, each to within a kilogram. Only
   its cap holds a group back, and fish goes to the reserve beyond what was set aside only when no
   group can take it.
6. A statement shows every step and every rounding that led to the holder's final kilograms.
7. A mistake in the files stops the run, and is never guessed at or skipped.
8. A landing counts only in opening the season after its own, so it's never charged twice.
9. A figure of whole kilograms is read as exactly its digits, or refused.
10. Losing one holder's row from a last_season.csv of several rows never writes off their debt
    unnoticed while holders.csv lists them.
11. Transfers never make or lose a kilogram: all holders' balances add up to the same with them as
    without.
12. No transfer changes a base allocation or the reserve.
13. However holders trade, their carryover together never exceeds carryover_percent of last season's
    allocations together.
14. Closing an account changes no other holder's kilograms, no base allocation and no reserve.
15. With nobody marked as closed, every answer is what it would be with no `closed` column.
16. Every line of a sheet is read as its own row, or is blank, or the run is refused.
17. With a total weight entered, no season opens on landings that add up to anything else.

## Other rules

- When an overrun is too large, all that the holder has this season is deducted, and the whole of
  the rest is carried forward.
- A cap covers only base allocations. Carryover can take a group's final kilograms above its cap,
  and the fishery's above the allowable catch. An overrun makes no room under a cap, and what's
  deducted goes to nobody.
- When every group with shares is at its cap, the rest joins the reserve, and the run isn't refused.
- A cap is a percentage of the whole allowable catch, including the reserve.
- The carryover limit is a percentage of what the holder held last season: their final allocation,
  plus leases in, less leases out. Debt that's taken over uses up unused kilograms first, even ones
  that would have lapsed, and doesn't move that limit.
- Shares are relative. A holder's part is their shares over all shares, so percentages that add up
  to 97 are scaled up, and the missing 3 don't go to the reserve.
- Groups are rounded, and then their holders, so a holder can end up over a kilogram from their
  exact share. With 100 kg, and groups holding 5 and 1 + 20 + 1 shares, the holder of 20 gets 73 for
  an exact 74.07.
- A debt stays with its holder, unless transfers.csv hands it over. One who only moves all of their
  shares to another company, even in the same group, still owes it, and has nothing deducted while
  they hold none.
- The limits on transfers apply to each holder's totals. Nobody holds less than 0, nobody hands over
  more debt, net, than their overrun with the leases alone, and nobody with 0 shares takes over any,
  net. A holder who breaks several is told of the first, in that order.
- A holder with 0 shares can lease out kilograms that they've already landed. That leaves them an
  ordinary overrun, which is carried forward with nothing to deduct it from. It isn't refused, since
  the office approves each transfer, and a refusal would hold up everyone's season.
- For the same reason, a holder with any shares at all can take over any amount of debt, even if
  their base allocation is tiny or 0. What can't be deducted is carried forward in full.
- An account can't be closed while it has shares, or an overrun once last season's landings and
  transfers are settled. It would have no row in `balances`, so the overrun would be written off,
  against rule 3. A holder with both is told of the shares.
- A closed account gets no carryover, and all that's unused lapses. It has no row in `balances`, but
  is in every other report for as long as holders.csv lists it.
- If last_season.csv has rows and lacks a column of totals, a closed holder who's left in
  holders.csv needs a row there, with 0 and 0. Otherwise they'd look just like one who's marked now
  and whose row, with its debt, was lost (rule 10).
- The `closed` mark isn't remembered. A holder who's later unmarked is like a newcomer.
- A bad row in any sheet is reported before a broken limit, and that before an account that can't be
  closed. The holder who's named for either is the first in order of name in the whole fishery,
  whatever their group.
- A wrong total weight is reported after any bad row of landings.csv, and before its having no rows,
  or anything in transfers.csv.
- A holder with any transfer has all four totals and what they held on their statement, even those
  that are 0 or that cancel out.
- A transfers.csv with no headings is a mistake, and one that's a link to nothing can't be read.
  Neither counts as absent.
- The "order of name" ignores all that matching does, and goes character by character, so h10 comes
  before h2, and Zed before Ása.
- Accents count in a name, whether they're typed apart or not, except for a dot above an i.
- Anything but an accent or an invisible character keeps a Latin letter apart from a Greek or
  Cyrillic one, even a hyphen or a digit. Greek may be next to Cyrillic.
- A name can't be blank, or contain a line break or another control character.
- In `balances` and `settlement`, a name that a spreadsheet would run as a formula gets a ' before
  it. So an apostrophe of any kind that doesn't follow a word is ignored when names are matched.
  Other reports print a name as it was typed.
- A number has no sign, exponent or thousands separator. In a weight, a share, a factor or a
  percentage, too many decimal places are refused, and not rounded, unless the extra ones are zeros.
- No two columns may have headings that match, even if they're ignored.
- The invisible characters that names and headings ignore are those that Unicode calls "default
  ignorable". A control character isn't one.
- A file can't be a link that leads out of the season's folder.
- A line break in a cell is an LF or a CR, even in a row that's otherwise blank. Other separators,
  such as U+2028, end no line, and are allowed in an ignored cell.
- The run stops at the first mistake, names its file and any line, and prints nothing else.
- A landing's season column alone says when it counts. Dates are ignored, and two equal rows are two
  landings.
- A row whose cells are all blank doesn't count as a row.
- A last_season.csv with a column of totals needs at least one row. A total is digits alone.
- A holder with landings or transfers needs a row in last_season.csv, even if their allocation was 0.
- Every form that's landed needs a factor, including whole fish.
- A season in which nobody holds shares is refused. A group may have no holders.
- Holders are settled one by one. Without a transfer, one's unused allowance doesn't cover another's
  overrun, even in the same group. An overrun bears no penalty or interest.
- A holder with 0 shares has no base allocation, but keeps any debt, and any carryover unless their
  account is closed.
- A statement names no other holder or group. It does show the totals of each round.
- Amounts that 64 bits can't hold are refused: about 92 billion shares in all, 922 billion
  kilograms landed by one holder, or 9 billion billion in one of a holder's totals of transfers.
