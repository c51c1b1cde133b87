scheme,lifetime
ASC,12 months
BAP,180 days
