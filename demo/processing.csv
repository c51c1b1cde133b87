id,date,from,to,input_kg,output_kg,scheme
P1,2026-02-11,whole,peeled,10000,5100,
P2,2026-04-13,headless,peeled,2600,,BAP
