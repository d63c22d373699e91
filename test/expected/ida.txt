Quota statement for season 2027
   Holder: Ida Dunn
   Ownership group: Dunn
   Final allocation: 0 kg
   Overrun still owed: 1,474 kg

1. Last season's landings, as whole fish
   Landed gutted: 4,100 x 1.17 = 4,797 kg
   All landings: 4,797 kg
     No rounding needed: 4,797 kg

2. Settling last season
   Last season's allocation: 0 kg
   Owed from earlier overruns: 9,400 kg
   Overrun: 4,797 + 9,400 - 0 = 14,197 kg

3. Your group's base allocation
   Allowable catch less the reserve: 1,000,003 - 25,000 = 975,003 kg
   Your group's shares: 950 of 10,000
   Your group's cap: 1,000,003 x 20% = 200,000.6 kg
     Rounded down: 200,000 kg
   Round 1: 975,003 x 950 / 10,000 = 92,625.285 kg
     Other groups were over their caps, and are held at them.
     Catch left: 975,003 - 300,000 = 675,003 kg
     Shares left: 10,000 - 4,450 = 5,550
   Round 2: 675,003 x 950 / 5,550 = 115,541.054... kg
     Other groups were over their caps, and are held at them.
     Catch left: 675,003 - 300,000 = 375,003 kg
     Shares left: 5,550 - 2,750 = 2,800
   Round 3: 375,003 x 950 / 2,800 = 127,233.160... kg
     Rounded down, with no spare kilogram: 127,233 kg

4. Your base allocation
   Your part of the group's, by your shares: 127,233 x 95 / 950 = 12,723.3 kg
     Rounded down, with no spare kilogram: 12,723 kg

5. Your final allocation
   Deducted, the smaller of the overrun and the base: 12,723 kg
   Carried forward: 14,197 - 12,723 = 1,474 kg
   Base less the deduction: 12,723 - 12,723 = 0 kg

When kilograms are shared, every part is rounded down, and the spare kilograms go
to the largest fractions. Equal fractions go in order of name. A figure that ends
in ... has more digits, and all of them were used.
