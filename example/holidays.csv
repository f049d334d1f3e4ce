date,name
2026-12-25,Christmas Day
2027-01-01,New Year's Day
