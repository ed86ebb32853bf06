time,action,from,to,grams,batch,certified_grams
2026-03-06 08:00,move,dyed-rack,sewing,101500,,
2026-03-06 17:00,make,sewing,finished-goods,90000,Shirts-1,
2026-03-06 17:10,waste,sewing,,11000,,
2026-03-09 10:00,ship,finished-goods,Order-17,80000,,
2026-03-20 14:00,return,Order-17,finished-goods,2000,,
