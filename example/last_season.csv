season,holder,allocation_kg,owed_kg
2026,Aurora Trawl,205000,0
2026,Boreal Fishing,89000,0
2026,Cormorant Ltd,181500,0
2026,Eider & Sons,112000,0
2026,Fulmar Boats,158007,0
2026,Gannet Lines,84000,0
2026,Ida Dunn,0,9400
2026,Jon Dunn,0,0
