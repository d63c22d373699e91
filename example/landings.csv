season,date,holder,form,weight_kg
2026,2026-02-11,Aurora Trawl,gutted,98000
2026,2026-03-02,Boreal Fishing,whole,89000
2026,2026-03-19,Cormorant Ltd,gutted,120400.5
2026,2026-04-07,Aurora Trawl,filleted,31250.25
2026,2026-05-23,Eider & Sons,gutted,93000
2026,2026-06-14,Fulmar Boats,gutted,60000
2026,2026-07-30,Cormorant Ltd,filleted,18200
2026,2026-08-08,Gannet Lines,whole,83999.5
2026,2026-09-16,Ida Dunn,gutted,4100
2026,2026-10-01,Fulmar Boats,gutted,41300.8
