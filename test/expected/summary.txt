Season 2027, in kilograms of whole fish

Base allocations     975,003
Reserve set aside     25,000
Allowable catch    1,000,003

Group                  Cap     Base
Dunn               200,000  127,233
Harbour Co-op      300,000  300,000  held at its cap in round 2
Northern Seafoods  300,000  300,000  held at its cap in round 1
Skerry Family      300,000  247,770

Holder          Group                 Base  Carryover  Deducted    Final  Still owed
Ida Dunn        Dunn                12,723          0    12,723        0       1,474
Jon Dunn        Dunn               114,510          0         0  114,510           0
Cormorant Ltd   Harbour Co-op      185,455          0     6,689  178,766           0
Eider & Sons    Harbour Co-op      114,545      3,190         0  117,735           0
Aurora Trawl    Northern Seafoods  208,989      9,089         0  218,078           0
Boreal Fishing  Northern Seafoods   91,011          0         0   91,011           0
Fulmar Boats    Skerry Family      162,055     15,800         0  177,855           0
Gannet Lines    Skerry Family       85,715          0         0   85,715           0
Total                              975,003     28,079    19,412  983,670       1,474
