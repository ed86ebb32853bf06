time,action,from,to,grams,batch,certified_grams,from_batch
2026-03-01,receive,,greige-bin,1000,F-organic,1000,
2026-03-02,receive,,greige-bin,1000,F-plain,,
2026-03-03,ship,greige-bin,Order-1,900,,,
2026-03-04,move,greige-bin,finished-goods,600,,,F-organic
2026-03-05,ship,finished-goods,Order-2,600,,,F-organic
