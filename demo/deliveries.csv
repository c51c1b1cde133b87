id,date,farm,harvested,form,kg
D1,2026-02-10,Ca Mau,2026-02-09,whole,12000
D2,2026-03-05,Guayas,2026-03-01,whole,10000
D3,2026-04-12,Krishna,2026-04-10,headless,2600
D4,2026-05-20,Open market,2026-05-19,whole,5000
