person,department,from,rate
Ana Ruiz,,,20.00
Ana Ruiz,Front desk,,22.00
Ben Cole,,,18.00
Ben Cole,,2027-01-01,19.00
Cleo Park,,,25.00
Dev Shah,,,21.00
