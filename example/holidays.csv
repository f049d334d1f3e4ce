date,name
2027-01-01,New Year's Day
