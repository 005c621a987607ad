currency,from,rate
USD,2026-01-01,1
KES,2026-01-01,125
KES,2027-01-04,130
