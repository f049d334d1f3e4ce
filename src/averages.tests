import ./names { Names }
import ./payroll
import ./samples { averaged_rules, day_shifts, january }

// Describes each of the only person's averages.
fn describe(rows: Str, period: Period, rules: Rules) -> List<Text> {
  payroll.work_out(samples.inputs(rows, rules), period).people[0].averages.map((week, average) => {
    "{calendar.date_of(week)} {average.minutes}m {average.straight_pay} {average.rate}"
  })
}

test "an average has the whole workweek, in every department, and no held shift" {
  rows = "Ann,Bar,2027-01-03 23:00,2027-01-04 01:00\n"  // One hour at 30 + 2.
    + day_shifts("Ann,Shop", [6], "08:00", "18:00")  // Ten at 20.
    + day_shifts("Ann,Bar", [7, 7])
    + "Ann,Shop,2027-01-10 19:00,2027-01-11 04:00\n"  // Three at 24, and two at 24 + 2.
  expect describe(rows, january(6, 6), averaged_rules()) == ["2027-01-04 960m 356.00 22.2500"]
}

test "only a workweek with overtime in the period has an average" {
  rows = day_shifts("Bo,Shop", [19, 4, 12], "08:00", "18:00") + day_shifts("Bo,Shop", [6])
  expect describe(rows, january(5, 24), averaged_rules())
    == ["2027-01-11 600m 150.10 15.0100", "2027-01-18 600m 150.10 15.0100"]
  expect describe(rows, january(5, 24), samples.rules()) == []
}

test "a premium that isn't in the average leaves the next best in it" {
  var rules = averaged_rules()
  rules.premiums.push(rules.premiums[0])
  (in_average, expected) = each((true, "220.00 24.4444"), (false, "184.00 20.4444"))
  rules.premiums[1].uplift = Uplift { name: "late", multiplier: 2, in_average }
  expect describe("Ann,Shop,2027-01-04 15:00,2027-01-05 00:00", january(4, 10), rules)
    == ["2027-01-04 540m {expected}"]
}

test "time outside the period needs a rate only if it's in an average" {
  rows = day_shifts("Cy,Yard", [3, 4, 5, 5, 17])
    + day_shifts("Cy,Bar", [6], "08:00", "18:00")
    + day_shifts("Cy,Bar", [12], "08:00", "18:00")
  var inputs = samples.inputs(rows, averaged_rules()), names = Names.new()
  inputs.rates = rates.parse("person,department,rate\nCy,Bar,20\n", edit names)
  earlier = "line 3: Cy has no rate for this shift in Yard"
  later = "line 6: Cy has no rate for this shift in Yard"
  expect problems(inputs, january(6, 12)) == [earlier, later]
  expect problems(inputs, january(6, 11)) == [earlier]
  expect problems(inputs, january(7, 12)) == [later]
  expect problems(inputs, january(7, 11)) == []
}

fn problems(inputs: payroll.Inputs, period: Period) -> List<Text> {
  _ = payroll.work_out(inputs, period) catch invalid { return invalid.problems }
  []
}
