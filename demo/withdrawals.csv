id,date,farm,scheme,first_day,last_day
W1,2026-06-15,Krishna,BAP,2026-04-01,
