time,action,from,to,grams,batch,certified_grams
2026-03-01,receive,,store,800,Organic,800
2026-03-01,receive,,store,200,Plain,
2026-03-02,move,store,knitter,500,,
2026-03-03,make,knitter,rack,480,Fabric,
2026-03-03,waste,knitter,,15,,
2026-03-03,empty,knitter,,,,
2026-03-04,ship,rack,Order-1,400,,
