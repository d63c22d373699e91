season,allowable_catch_kg,reserve_kg,carryover_percent
2027,1000003,25000,10
