time,action,from,to,grams,batch,certified_grams
2026-03-01,receive,,greige-bin,600,Y,600
2026-03-02,receive,,greige-bin,400,Y,300
2026-03-03,ship,greige-bin,Order-1,500,,
