farm,scheme,first_day,last_day,approved_kg
Ca Mau,ASC,2026-01-01,2026-12-31,20000
Guayas,ASC,2026-01-01,2026-12-31,30000
Guayas,BAP,2026-01-01,2026-12-31,8000
Krishna,BAP,2026-01-01,2026-12-31,15000
