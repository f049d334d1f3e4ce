// The rules file's streaks, premiums and time zone.
import server/scenarios { CommandResult }
import ../samples { day_shifts }
import ./helpers { Files, csv_header, first_week, refused, rules_with }

// Ann Lee works four hours on each day of a week.
fn seven_days(after_days: Int) -> Files {
  tiers = `[{"after_hours": 0, "multiplier": 1.5}]`
  streak = "\{\"after_days\": {after_days}, \"resets_each_week\": true, \"tiers\": {tiers}}"
  Files {
    rules: rules_with(["\"consecutive\": {streak}"]),
    rates: "person,rate\nAnn Lee,20\n",
    shifts: day_shifts("Ann Lee,Bar", [4, 5, 6, 7, 8, 9, 10], "08:00", "12:00"),
  }
}

test "a streak that's too long for a week is refused, and the seventh day needs 6" with scenarios {
  expect seven_days(after_days: 6).run(first_week).stdout.contains(" 600.00\n")
  expect seven_days(after_days: each(7, 8, 366)).run("{first_week} --format csv") == refused(
    "overtime: rules.json: line 1: \"consecutive\": after_days must be under 7 with resets_each_week, since it counts the days before, so the seventh day needs 6\n"
  )
}

test "a holiday premium needs the holidays" with scenarios {
  var files = Files {
    rules: samples.rules_json.replace(`"from": "22:00", "to": "06:00"`, `"on": ["holiday"]`),
    rates: samples.rates_csv,
    shifts: day_shifts("Ann,Shop", [4]),
  }

  expect files.run(first_week)
    == refused("overtime: the rules have a holiday premium, so --holidays is needed\n")

  files.holidays = "date\n2027-01-04\n"
  expect files.run(first_week).stdout.contains(" 176.00\n")
}

fn rules_in(time_zone: Str) -> Text {
  "\{\"time_zone\": \"{time_zone}\", \"week_starts\": \"monday\"}"
}

test "the time zone EST is refused, and New York's night is paid in full" with scenarios {
  options = "--from 2026-10-26 --to 2026-11-01 --format csv"
  var files = Files {
    rules: rules_in("America/New_York"),
    rates: samples.rates_csv,
    shifts: "Ann,Kitchen,2026-10-31 22:00,2026-11-01 06:00\n",
  }

  expect files.run(options)
    == CommandResult { stdout: csv_header + "Ann,Kitchen,regular,,,540,20.00,180.00,complete\n" }

  name = each("CST", "EST", "MST", "GMT")
  files.rules = rules_in(name)
  expect files.run(options)
    == refused("overtime: rules.json: \"{name}\" isn't a time zone such as America/Chicago\n")
}
