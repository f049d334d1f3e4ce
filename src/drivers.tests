import ./calendar { Period }
import ./overtime { Streak, Tier }
import ./samples { day_shifts, january }

fn drivers_of(rows: Str, period: Period) -> List<(Text, Driver)> {
  var rules = samples.rules()
  tiers: List<Tier> = [Tier { after_hours: 0, multiplier: 2 }]
  rules.thresholds.consecutive = Streak { after_days: 6, resets_each_week: true, tiers }
  ranked(payroll.work_out(samples.inputs(rows, rules), period), rules.thresholds)
}

test "daily overtime is shared by that day's hours" {
  rows = day_shifts("Ann,Shop", [4, 5]) + day_shifts("Ann,Bar", [5], "17:00", "19:00")
  expect drivers_of(rows, january(4, 10))
    == [("Shop", Driver { driven: 96 }), ("Bar", Driver { daily: 120, extra_cost: 30, driven: 24 })]
}

test "weekly overtime is shared by the hours that counted, before the period too" {
  rows = day_shifts("Ann,Bar", [4], "09:00", "20:00") + day_shifts("Ann,Shop", [5, 6, 7, 8, 9])
  expect drivers_of(rows, january(9, 15)) == [
    ("Shop", Driver { weekly: 480, extra_cost: 96, driven: 400 }),
    ("Bar", Driver { driven: 80 }),
  ]
}

test "consecutive-day overtime is shared by the streak's hours, and no minute is lost" {
  rows = day_shifts("Ann,Shop", [4, 5, 6, 7, 8, 9], "09:00", "10:00")
    + day_shifts("Ann,Bar", [10], "09:00", "10:00")
  drivers = drivers_of(rows, january(4, 10))
  expect drivers == [
    ("Shop", Driver { driven: 51 }),
    ("Bar", Driver { consecutive: 60, extra_cost: 30, driven: 9 }),
  ]
  expect total(drivers) == Driver { consecutive: 60, extra_cost: 30, driven: 60 }
}

test "work that began after some overtime had ended didn't drive it" {
  var rules = samples.rules()
  tiers: List<Tier> = [Tier { after_hours: 0, multiplier: 1.25 }]
  rules.thresholds.consecutive = Streak { after_days: 1, resets_each_week: true, tiers }
  rows = day_shifts("Ann,Shop", [4, 5]) + day_shifts("Ann,Bar", [5], "17:00", "21:00")
  drivers = ranked(payroll.work_out(samples.inputs(rows, rules), january(4, 10)), rules.thresholds)

  // The Shop has all 8 consecutive-day hours, and two thirds of the 4 daily hours that followed.
  expect drivers.map(((name, driver)) => "{name} {driver.driven}") == ["Shop 640", "Bar 80"]
}

test "with no overtime, nobody drove any" {
  expect drivers_of(day_shifts("Ann,Shop", [4]), january(4, 10)).is_empty()
}
