person,department,start,end,note
Ana Ruiz,Kitchen,2026-12-28 08:00,2026-12-28 18:00,
Ana Ruiz,Kitchen,2026-12-29 08:00,2026-12-29 16:00,
Ana Ruiz,Kitchen,2026-12-30 08:00,2026-12-30 16:00,
Ana Ruiz,Kitchen,2026-12-31 08:00,2026-12-31 14:00,
Ana Ruiz,Front desk,2026-12-31 14:00,2026-12-31 17:00,one shift in two departments
Ana Ruiz,Kitchen,2027-01-01 08:00,2027-01-01 16:00,
Ana Ruiz,Front desk,2027-01-02 09:00,2027-01-02 14:00,
Ben Cole,Front desk,2026-12-30 22:00,2026-12-31 06:00,
Ben Cole,Front desk,2026-12-31 22:00,2027-01-01 06:00,into the holiday
Cleo Park,Laundry,2026-12-28 09:00,2026-12-28 13:00,
Cleo Park,Laundry,2026-12-29 09:00,2026-12-29 13:00,
Cleo Park,Laundry,2026-12-30 09:00,2026-12-30 13:00,
Cleo Park,Laundry,2026-12-31 09:00,2026-12-31 13:00,
Cleo Park,Laundry,2027-01-01 09:00,2027-01-01 13:00,
Cleo Park,Laundry,2027-01-02 09:00,2027-01-02 13:00,
Cleo Park,Laundry,2027-01-03 09:00,2027-01-03 13:00,seventh day
Dev Shah,Grounds,2026-12-28 07:00,2026-12-28 15:00,
Dev Shah,Grounds,2026-12-29 07:00,2026-12-29 15:00,
Dev Shah,Grounds,2026-12-29 14:30,2026-12-29 17:00,overlaps the one before
