Quota statement for season 2027
   Holder: Ann
   Ownership group: North
   Final allocation: 901 kg
   Overrun still owed: 0 kg

1. Last season's landings, as whole fish
   Nothing was landed.

2. Settling last season
   Last season's allocation: 0 kg
   Owed from earlier overruns: 0 kg
   Unused: 0 - 0 - 0 = 0 kg

3. Your group's base allocation
   Allowable catch less the reserve: 1,001 - 100 = 901 kg
   Your group's shares: 1 of 1
   Your group's cap: 1,001 x 100% = 1,001 kg
     No rounding needed: 1,001 kg
   Round 1: 901 x 1 / 1 = 901 kg
     No rounding needed: 901 kg

4. Your base allocation
   Your part of the group's, by your shares: 901 x 1 / 1 = 901 kg
     No rounding needed: 901 kg

5. Your final allocation
   Base plus carryover: 901 + 0 = 901 kg

When kilograms are shared, every part is rounded down, and the spare kilograms go
to the largest fractions. Equal fractions go in order of name. A figure that ends
in ... has more digits, and all of them were used.

Quota statement for season 2027
   Holder: Ed
   Ownership group: North
   Final allocation: 0 kg
   Overrun still owed: 0 kg
   This account is closed.

1. Last season's landings, as whole fish
   Landed whole: 20 x 1 = 20 kg
   All landings: 20 kg
     No rounding needed: 20 kg

2. Settling last season
   Last season's allocation: 50 kg
   Owed from earlier overruns: 0 kg
   Unused: 50 - 0 - 20 = 30 kg
   Carryover, none because the account is closed: 0 kg
   Lapsed: 30 - 0 = 30 kg

3. Your group's base allocation
   Allowable catch less the reserve: 1,001 - 100 = 901 kg
   Your group's shares: 1 of 1
   Your group's cap: 1,001 x 100% = 1,001 kg
     No rounding needed: 1,001 kg
   Round 1: 901 x 1 / 1 = 901 kg
     No rounding needed: 901 kg

4. Your base allocation
   You hold no shares.

5. Your final allocation
   Base plus carryover: 0 + 0 = 0 kg

When kilograms are shared, every part is rounded down, and the spare kilograms go
to the largest fractions. Equal fractions go in order of name. A figure that ends
in ... has more digits, and all of them were used.
