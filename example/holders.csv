holder,group,shares
Aurora Trawl,Northern Seafoods,3100
Boreal Fishing,Northern Seafoods,1350
Cormorant Ltd,Harbour Co-op,1700
Eider & Sons,Harbour Co-op,1050
Fulmar Boats,Skerry Family,1210
Gannet Lines,Skerry Family,640
Ida Dunn,Dunn,95
Jon Dunn,Dunn,855
