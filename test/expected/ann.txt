Quota statement for season 2027
   Holder: Ann
   Ownership group: North
   Final allocation: 220 kg
   Overrun still owed: 0 kg

1. Last season's landings, as whole fish
   Landed whole: 100 x 1 = 100 kg
   All landings: 100 kg
     No rounding needed: 100 kg

2. Settling last season
   Last season's allocation: 205 kg
   Leased in: 0 kg
   Leased out: 10 kg
   Held: 205 + 0 - 10 = 195 kg
   Owed from earlier overruns: 0 kg
   Debt taken over: 48 kg
   Debt handed over: 0 kg
   Unused: 195 + 0 - 48 - 0 - 100 = 47 kg
   Carryover limit: 195 x 10% = 19.5 kg
     Rounded down: 19 kg
   Carryover, the smaller of the two: 19 kg
   Lapsed: 47 - 19 = 28 kg

3. Your group's base allocation
   Allowable catch less the reserve: 1,001 - 100 = 901 kg
   Your group's shares: 50 of 100
   Your group's cap: 1,001 x 30% = 300.3 kg
     Rounded down: 300 kg
   Round 1: 901 x 50 / 100 = 450.5 kg
     Over the cap, so held at it: 300 kg

4. Your base allocation
   Your part of the group's, by your shares: 300 x 33.5 / 50 = 201 kg
     No rounding needed: 201 kg

5. Your final allocation
   Base plus carryover: 201 + 19 = 220 kg

When kilograms are shared, every part is rounded down, and the spare kilograms go
to the largest fractions. Equal fractions go in order of name. A figure that ends
in ... has more digits, and all of them were used.
