group,cap_percent
Northern Seafoods,30
Harbour Co-op,30
Skerry Family,30
Dunn,20
