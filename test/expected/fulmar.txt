Quota statement for season 2027
   Holder: Fulmar Boats
   Ownership group: Skerry Family
   Final allocation: 177,855 kg
   Overrun still owed: 0 kg

1. Last season's landings, as whole fish
   Landed gutted: 101,300.8 x 1.17 = 118,521.936 kg
   All landings: 118,521.936 kg
     Rounded up, to the nearest: 118,522 kg

2. Settling last season
   Last season's allocation: 158,007 kg
   Owed from earlier overruns: 0 kg
   Unused: 158,007 - 0 - 118,522 = 39,485 kg
   Carryover limit: 158,007 x 10% = 15,800.7 kg
     Rounded down: 15,800 kg
   Carryover, the smaller of the two: 15,800 kg
   Lapsed: 39,485 - 15,800 = 23,685 kg

3. Your group's base allocation
   Allowable catch less the reserve: 1,000,003 - 25,000 = 975,003 kg
   Your group's shares: 1,850 of 10,000
   Your group's cap: 1,000,003 x 30% = 300,000.9 kg
     Rounded down: 300,000 kg
   Round 1: 975,003 x 1,850 / 10,000 = 180,375.555 kg
     Other groups were over their caps, and are held at them.
     Catch left: 975,003 - 300,000 = 675,003 kg
     Shares left: 10,000 - 4,450 = 5,550
   Round 2: 675,003 x 1,850 / 5,550 = 225,001 kg
     Other groups were over their caps, and are held at them.
     Catch left: 675,003 - 300,000 = 375,003 kg
     Shares left: 5,550 - 2,750 = 2,800
   Round 3: 375,003 x 1,850 / 2,800 = 247,769.839... kg
     Rounded up, with a spare kilogram: 247,770 kg

4. Your base allocation
   Your part of the group's, by your shares: 247,770 x 1,210 / 1,850 = 162,054.972... kg
     Rounded up, with a spare kilogram: 162,055 kg

5. Your final allocation
   Base plus carryover: 162,055 + 15,800 = 177,855 kg

When kilograms are shared, every part is rounded down, and the spare kilograms go
to the largest fractions. Equal fractions go in order of name. A figure that ends
in ... has more digits, and all of them were used.
