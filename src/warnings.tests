import ./samples { day_shifts, january }

fn warnings_for(rows: Str, period: Period) -> Text {
  about(samples.inputs(rows, samples.rules()), period).join("; ")
}

test "a shift of more than a day is pointed out" {
  expect warnings_for("Ann,Bar,2027-01-04 09:00,2027-01-05 09:00", january(4, 10)) == ""
  expect warnings_for("Ann,Bar,2027-01-04 09:00,2027-01-05 09:01", january(4, 10))
    == "Ann's shift on line 2 lasts more than 24 hours"
}

test "shifts that are partly or wholly outside the period are counted" {
  rows = day_shifts("Ann,Bar", [3, 4]) + "Ann,Bar,2027-01-10 22:00,2027-01-11 06:00"
  expect warnings_for(rows, january(4, 10))
    == "time outside the period isn't paid here, and is in 2 shifts"
  expect warnings_for("Ann,Bar,2027-01-10 22:00,2027-01-11 00:00", january(4, 10)) == ""
}

test "a period that starts in midweek asks for the rest of that week" {
  expect warnings_for(day_shifts("Ann,Bar", [6]), january(6, 15))
    == "work from 2027-01-04 on counts toward this period's overtime, but the file has none before 2027-01-06"
  expect warnings_for(day_shifts("Ann,Bar", [5, 6]), january(6, 15))
    == "time outside the period isn't paid here, and is in 1 shift"
}
