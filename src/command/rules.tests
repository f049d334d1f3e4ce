// The rules file's thresholds, streaks, premiums and time zone.
import server/scenarios { CommandResult }
import ../samples { day_shifts }
import ./helpers {
  Files, after_eight_hours, after_forty_hours, csv_header, first_week, refused, rules_with,
}

test "minutes of daily overtime don't count again toward weekly overtime" with scenarios {
  daily = `"daily": [{"after_hours": 8, "multiplier": 1.5}, {"after_hours": 12, "multiplier": 2}]`
  rows = day_shifts("Ann,Kitchen", [4], "08:00", "21:00")
    + day_shifts("Ann,Kitchen", [5, 6, 7], "08:00", "16:00")
    + day_shifts("Ann,Kitchen", [8], "08:00", "15:00")
    + day_shifts("Ann,Kitchen", [9], "08:00", "11:00")
  lines = """
    Ann,Kitchen,regular,,,2400,20.00,800.00,complete
    Ann,Kitchen,overtime,daily,overtime x1.5,240,30.00,120.00,complete
    Ann,Kitchen,overtime,weekly,overtime x1.5,120,30.00,60.00,complete
    Ann,Kitchen,overtime,daily,overtime x2,60,40.00,40.00,complete

    """
  files = Files {
    rules: rules_with([daily, after_forty_hours]),
    rates: "person,department,from,rate\nAnn,,,20\n",
    shifts: rows,
  }

  expect files.run("{first_week} --format csv") == CommandResult { stdout: csv_header + lines }
}

test "a streak's overtime is driven by just the after_days days before it" with scenarios {
  tiers = `[{"after_hours": 0, "multiplier": 1.5}, {"after_hours": 8, "multiplier": 2}]`
  streak = "\"consecutive\": \{\"after_days\": 6, \"resets_each_week\": false, \"tiers\": {tiers}}"
  rows = day_shifts("Ann,Bar", [4, 5, 6], "08:00", "12:00")
    + day_shifts("Ann,Kitchen", [7, 8, 9, 10, 11, 12], "08:00", "12:00")
    + day_shifts("Ann,Kitchen", [13], "08:00", "17:00")
  expected = """
    Hours and overtime, 2027-01-04 to 2027-01-17

    By person
           Regular  Overtime  Premium  All hours  Gross pay
    Ann      24:00     21:00     0:00      45:00   1,120.00
    Total    24:00     21:00     0:00      45:00   1,120.00

    By department
             Regular  Overtime  Premium  All hours  Gross pay
    Bar        12:00      0:00     0:00      12:00     240.00
    Kitchen    12:00     21:00     0:00      33:00     880.00
    Total      24:00     21:00     0:00      45:00   1,120.00

    Overtime by department
             Daily  Weekly  Consecutive  Extra cost  Drove  Share
    Kitchen   0:00    0:00        21:00      220.00  17:34    84%
    Bar       0:00    0:00         0:00        0.00   3:26    16%
    Total     0:00    0:00        21:00      220.00  21:00   100%
    "Drove" shares each person's overtime out by the hours that led up to it.

    """
  files = Files {
    rules: rules_with([streak]),
    rates: "person,department,from,rate\nAnn,,,20\n",
    shifts: rows,
  }

  expect files.run("--from 2027-01-04 --to 2027-01-17 --format summary") == CommandResult {
    stdout: expected,
    stderr: "overtime: warning: work from 2026-12-29 on counts toward this period's overtime, but the file has none before 2027-01-04\n",
  }
}

// Ann Lee works four hours on each day of a week.
fn seven_days(after_days: Int) -> Files {
  tiers = `[{"after_hours": 0, "multiplier": 1.5}]`
  streak = "\{\"after_days\": {after_days}, \"resets_each_week\": true, \"tiers\": {tiers}}"
  Files {
    rules: rules_with(["\"consecutive\": {streak}"]),
    rates: "person,rate\nAnn Lee,20\n",
    shifts: day_shifts("Ann Lee,Bar", [4, 5, 6, 7, 8, 9, 10], "08:00", "12:00"),
  }
}

test "a streak that's too long for a week is refused, and the seventh day needs 6" with scenarios {
  expect seven_days(after_days: 6).run(first_week).stdout.contains(" 600.00\n")
  expect seven_days(after_days: each(7, 8, 366)).run("{first_week} --format csv") == refused(
    "overtime: rules.json: line 1: \"consecutive\": after_days must be under 7 with resets_each_week, since it counts the days before, so the seventh day needs 6\n"
  )
}

test "a holiday premium needs the holidays" with scenarios {
  var files = Files {
    rules: samples.rules_json.replace(`"from": "22:00", "to": "06:00"`, `"on": ["holiday"]`),
    rates: samples.rates_csv,
    shifts: day_shifts("Ann,Shop", [4]),
  }

  expect files.run(first_week)
    == refused("overtime: the rules have a holiday premium, so --holidays is needed\n")

  files.holidays = "date\n2027-01-04\n"
  expect files.run(first_week).stdout.contains(" 176.00\n")
}

test "three uplifts stack, and a night belongs to the date on which it opens" with scenarios {
  holiday = `{"name": "holiday", "on": ["holiday"], "multiplier": 2}`
  night = `{"name": "night", "on": ["friday"], "from": "22:00", "to": "06:00", "per_hour": 2}`
  stacks = `"stacks": [["overtime", "holiday", "night"]]`
  rows = """
    Ann,Kitchen,2027-01-01 14:00,2027-01-02 02:00
    Ann,Kitchen,2027-01-02 22:00,2027-01-02 23:00
    """
  expected = """
    Hours and overtime, 2026-12-28 to 2027-01-03

    By person
           Regular  Overtime  Premium  All hours  Gross pay
    Ann       1:00      2:00    10:00      13:00     494.00
    Total     1:00      2:00    10:00      13:00     494.00

    By department
             Regular  Overtime  Premium  All hours  Gross pay
    Kitchen     1:00      2:00    10:00      13:00     494.00
    Total       1:00      2:00    10:00      13:00     494.00

    Overtime by department
             Daily  Weekly  Consecutive  Extra cost  Drove  Share
    Kitchen   2:00    0:00         0:00       22.00   2:00   100%
    Total     2:00    0:00         0:00       22.00   2:00   100%
    "Drove" shares each person's overtime out by the hours that led up to it.

    Pay lines
    Person  Department  Hours     Pay   Rate  Category        Paid as
    Ann     Kitchen      1:00   20.00  20.00  regular
    Ann     Kitchen      2:00  110.00  55.00  daily overtime  overtime x1.5 & holiday x2 & night +2
    Ann     Kitchen      2:00   44.00  22.00  premium         night +2
    Ann     Kitchen      8:00  320.00  40.00  premium         holiday x2

    Time worked
    Line  Person  Department  From              Hours   Rate  Category        Paid as
       2  Ann     Kitchen     2027-01-01 14:00   8:00  40.00  premium         holiday x2
       2  Ann     Kitchen     2027-01-01 22:00   2:00  55.00  daily overtime  overtime x1.5 & holiday x2 & night +2
       2  Ann     Kitchen     2027-01-02 00:00   2:00  22.00  premium         night +2
       3  Ann     Kitchen     2027-01-02 22:00   1:00  20.00  regular

    """
  files = Files {
    rules: rules_with([after_eight_hours, stacks, "\"premiums\": [{holiday}, {night}]"]),
    rates: "person,department,from,rate\nAnn,,,20\n",
    shifts: rows,
    holidays: "date\n2026-12-25\n2027-01-01\n",
  }

  expect files.run("--from 2026-12-28 --to 2027-01-03 --format detail")
    == CommandResult { stdout: expected }
}

test "a night when the clocks go forward is short, and a raise begins during it" with scenarios {
  lines = """
    Ann,Kitchen,regular,,,120,20.00,40.00,complete
    Ann,Kitchen,regular,,,300,25.00,125.00,complete

    """
  files = Files {
    rules: rules_with([]),
    rates: "person,department,from,rate\nAnn,,,20\nAnn,,2027-03-14,25\n",
    shifts: "Ann,Kitchen,2027-03-13 22:00,2027-03-14 06:00\n",
  }

  expect files.run("--from 2027-03-08 --to 2027-03-14 --format csv")
    == CommandResult { stdout: csv_header + lines }
}

fn rules_in(time_zone: Str) -> Text {
  "\{\"time_zone\": \"{time_zone}\", \"week_starts\": \"monday\"}"
}

test "the time zone EST is refused, and New York's night is paid in full" with scenarios {
  options = "--from 2026-10-26 --to 2026-11-01 --format csv"
  var files = Files {
    rules: rules_in("America/New_York"),
    rates: samples.rates_csv,
    shifts: "Ann,Kitchen,2026-10-31 22:00,2026-11-01 06:00\n",
  }

  expect files.run(options)
    == CommandResult { stdout: csv_header + "Ann,Kitchen,regular,,,540,20.00,180.00,complete\n" }

  name = each("CST", "EST", "MST", "GMT")
  files.rules = rules_in(name)
  expect files.run(options)
    == refused("overtime: rules.json: \"{name}\" isn't a time zone such as America/Chicago\n")
}

test "the time zone HST is accepted, and the CSV marks the department @Home" with scenarios {
  rows = day_shifts("Ann,@Home", [4], "08:00", "16:00")
    + day_shifts("Ann,Kitchen", [5], "08:00", "12:00")
  lines = """
    "Ann","'@Home","regular","","","480","20.00","160.00","complete"
    Ann,Kitchen,regular,,,240,20.00,80.00,complete

    """
  files = Files {
    rules: rules_in("HST"),
    rates: "person,department,from,rate\nAnn,,,20\n",
    shifts: rows,
  }

  expect files.run("{first_week} --format csv") == CommandResult { stdout: csv_header + lines }
}
