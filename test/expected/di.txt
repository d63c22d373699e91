Quota statement for season 2027
   Holder: Di
   Ownership group: West
   Final allocation: 0 kg
   Overrun still owed: 11 kg

1. Last season's landings, as whole fish
   Landed gutted: 30.2 x 1.25 = 37.75 kg
   Landed whole: 20 x 1 = 20 kg
   All landings: 57.75 kg
     Rounded up, to the nearest: 58 kg

2. Settling last season
   Last season's allocation: 0 kg
   Owed from earlier overruns: 90 kg
   Overrun: 58 + 90 - 0 = 148 kg

3. Your group's base allocation
   Allowable catch less the reserve: 1,001 - 100 = 901 kg
   Your group's shares: 10 of 100
   Your group's cap: 1,001 x 30% = 300.3 kg
     Rounded down: 300 kg
   Round 1: 901 x 10 / 100 = 90.1 kg
     Other groups were over their caps, and are held at them.
     Catch left: 901 - 300 = 601 kg
     Shares left: 100 - 50 = 50
   Round 2: 601 x 10 / 50 = 120.2 kg
     Other groups were over their caps, and are held at them.
     Catch left: 601 - 300 = 301 kg
     Shares left: 50 - 28 = 22
   Round 3: 301 x 10 / 22 = 136.818... kg
     Rounded up, with a spare kilogram: 137 kg

4. Your base allocation
   Your part of the group's, by your shares: 137 x 10 / 10 = 137 kg
     No rounding needed: 137 kg

5. Your final allocation
   Deducted, the smaller of the overrun and the base: 137 kg
   Carried forward: 148 - 137 = 11 kg
   Base less the deduction: 137 - 137 = 0 kg

When kilograms are shared, every part is rounded down, and the spare kilograms go
to the largest fractions. Equal fractions go in order of name. A figure that ends
in ... has more digits, and all of them were used.
