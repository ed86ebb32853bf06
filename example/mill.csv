time,action,from,to,grams,batch,certified_grams
2026-03-02 08:00,receive,,yarn-store,100000,Y-organic,100000
2026-03-02 09:00,receive,,yarn-store,80000,Y-plain,
2026-03-03 08:00,move,yarn-store,knitter,120000,,
2026-03-03 16:00,make,knitter,greige-bin,112000,F-1,
2026-03-03 16:10,waste,knitter,,2500,,
2026-03-03 16:20,return,knitter,yarn-store,5000,,
2026-03-03 16:30,empty,knitter,,,,
2026-03-04 08:00,move,yarn-store,knitter,20000,,
2026-03-04 12:00,make,knitter,greige-bin,19500,F-2,
2026-03-04 12:10,waste,knitter,,500,,
2026-03-05 08:00,move,greige-bin,dye-bath,100000,,
2026-03-05 15:00,make,dye-bath,dyed-rack,101500,F-navy,
