// Overtime at the weighted average.
import server/scenarios { CommandResult }
import ../samples { day_shifts }
import ./helpers {
  Files, after_eight_hours, after_forty_hours, at_average, csv_header, first_week, refused,
  rules_with, sample_files,
}

const rates_csv: Str = "person,department,rate\nAnn Lee,,15\nAnn Lee,Front desk,30\nBob Ray,,18\n"

test "forty hours at 30 and then eight at 15 pay 1,430 at the average" with scenarios {
  rows = day_shifts("Ann Lee,Front desk", [4, 5, 6, 7, 8], "08:00", "16:00")
    + day_shifts("Ann Lee,Kitchen", [9], "08:00", "16:00")
  lines = """
    Ann Lee,Front desk,regular,,,2400,30.00,1200.00,complete
    Ann Lee,Kitchen,overtime,weekly,overtime x1.5 of 27.50,480,28.75,230.00,complete

    """
  files = Files {
    rules: rules_with([at_average, after_forty_hours]),
    rates: rates_csv,
    shifts: rows,
  }

  expect files.run("{first_week} --format csv") == CommandResult { stdout: csv_header + lines }
}

test "a holiday that's left out of the average can still outpay overtime" with scenarios {
  rows = """
    Ann Lee,Kitchen,2026-12-28 08:00,2026-12-28 16:00
    Ann Lee,Front desk,2027-01-01 08:00,2027-01-01 17:00
    Ann Lee,Kitchen,2027-01-01 17:00,2027-01-01 18:00
    """
  lines = """
    Ann Lee,Front desk,overtime,daily,holiday x1.5,60,45.00,45.00,complete
    Ann Lee,Front desk,premium,,holiday x1.5,480,45.00,360.00,complete
    Ann Lee,Kitchen,regular,,,480,15.00,120.00,complete
    Ann Lee,Kitchen,overtime,daily,overtime x1.5 of 22.50,60,26.25,26.25,complete

    """
  premium =
    `"premiums": [{"name": "holiday", "on": ["holiday"], "multiplier": 1.5, "in_average": false}]`
  files = Files {
    rules: rules_with([at_average, after_eight_hours, premium]),
    rates: rates_csv,
    shifts: rows,
    holidays: "date\n2026-12-25\n2027-01-01\n",
  }

  expect files.run("--from 2026-12-28 --to 2027-01-03 --format csv")
    == CommandResult { stdout: csv_header + lines }
}

test "the detail ends with the average of each workweek that has overtime" with scenarios {
  rows = """
    Ann Lee,Front desk,2027-01-04 08:00,2027-01-04 16:00
    Ann Lee,Kitchen,2027-01-05 11:00,2027-01-06 00:00
    Ann Lee,Kitchen,2027-01-12 08:00,2027-01-12 18:00
    Ann Lee,Kitchen,2027-01-19 08:00,2027-01-19 17:00
    Bob Ray,Kitchen,2027-01-05 08:00,2027-01-05 12:00
    """
  expected = """
    Hours and overtime, 2027-01-04 to 2027-01-24

    By person
             Regular  Overtime  Premium  All hours  Gross pay
    Ann Lee    32:00      8:00     0:00      40:00     809.21
    Bob Ray     4:00      0:00     0:00       4:00      72.00
    Total      36:00      8:00     0:00      44:00     881.21

    By department
                Regular  Overtime  Premium  All hours  Gross pay
    Front desk     8:00      0:00     0:00       8:00     240.00
    Kitchen       28:00      8:00     0:00      36:00     641.21
    Total         36:00      8:00     0:00      44:00     881.21

    Overtime by department
             Daily  Weekly  Consecutive  Extra cost  Drove  Share
    Kitchen   8:00    0:00         0:00       85.21   8:00   100%
    Total     8:00    0:00         0:00       85.21   8:00   100%
    "Drove" shares each person's overtime out by the hours that led up to it.

    Pay lines
    Person   Department  Hours     Pay     Rate  Category        Paid as
    Ann Lee  Front desk   8:00  240.00    30.00  regular
    Ann Lee  Kitchen     24:00  360.00    15.00  regular
    Ann Lee  Kitchen      3:00   67.50    22.50  daily overtime  overtime x1.5 of 15.00
    Ann Lee  Kitchen      3:00   76.36  25.4524  daily overtime  overtime x1.5 of 20.9048
    Ann Lee  Kitchen      1:00   27.45  27.4524  daily overtime  overtime x1.5 of 20.9048 & night +2
    Ann Lee  Kitchen      1:00   37.90  37.9048  daily overtime  overtime x2 of 20.9048 & night +2
    Bob Ray  Kitchen      4:00   72.00    18.00  regular

    Time worked
    Line  Person   Department  From              Hours     Rate  Category        Paid as
       2  Ann Lee  Front desk  2027-01-04 08:00   8:00    30.00  regular
       3  Ann Lee  Kitchen     2027-01-05 11:00   8:00    15.00  regular
       3  Ann Lee  Kitchen     2027-01-05 19:00   3:00  25.4524  daily overtime  overtime x1.5 of 20.9048
       3  Ann Lee  Kitchen     2027-01-05 22:00   1:00  27.4524  daily overtime  overtime x1.5 of 20.9048 & night +2
       3  Ann Lee  Kitchen     2027-01-05 23:00   1:00  37.9048  daily overtime  overtime x2 of 20.9048 & night +2
       4  Ann Lee  Kitchen     2027-01-12 08:00   8:00    15.00  regular
       4  Ann Lee  Kitchen     2027-01-12 16:00   2:00    22.50  daily overtime  overtime x1.5 of 15.00
       5  Ann Lee  Kitchen     2027-01-19 08:00   8:00    15.00  regular
       5  Ann Lee  Kitchen     2027-01-19 16:00   1:00    22.50  daily overtime  overtime x1.5 of 15.00
       6  Bob Ray  Kitchen     2027-01-05 08:00   4:00    18.00  regular

    Weekly averages
    Person   Week of     Hours  Straight pay  Average
    Ann Lee  2027-01-04  21:00        439.00  20.9048
    Ann Lee  2027-01-11  10:00        150.00    15.00
    Ann Lee  2027-01-18   9:00        135.00    15.00

    """
  fields: List<Str> = [
    at_average,
    `"daily": [{"after_hours": 8, "multiplier": 1.5}, {"after_hours": 12, "multiplier": 2}]`,
    `"premiums": [{"name": "night", "from": "22:00", "to": "06:00", "per_hour": 2}]`,
    `"stacks": [["overtime", "night"]]`,
  ]
  files = Files { rules: rules_with(fields), rates: rates_csv, shifts: rows }
  expect files.run("--from 2027-01-04 --to 2027-01-24 --format detail")
    == CommandResult { stdout: expected }
}

test "the average has the workweek's time on both sides of the period" with scenarios {
  rows = """
    Ann Lee,Kitchen,2027-01-03 08:00,2027-01-03 16:00
    Ann Lee,Kitchen,2027-01-04 08:00,2027-01-04 14:00
    Ann Lee,Front desk,2027-01-06 08:00,2027-01-06 18:00
    Ann Lee,Kitchen,2027-01-10 20:00,2027-01-11 04:00
    """
  expected = """
    Hours and overtime, 2027-01-06 to 2027-01-07

    By person
             Regular  Overtime  Premium  All hours  Gross pay
    Ann Lee     8:00      2:00     0:00      10:00     322.50
    Total       8:00      2:00     0:00      10:00     322.50

    By department
                Regular  Overtime  Premium  All hours  Gross pay
    Front desk     8:00      2:00     0:00      10:00     322.50
    Total          8:00      2:00     0:00      10:00     322.50

    Overtime by department
                Daily  Weekly  Consecutive  Extra cost  Drove  Share
    Front desk   2:00    0:00         0:00       22.50   2:00   100%
    Total        2:00    0:00         0:00       22.50   2:00   100%
    "Drove" shares each person's overtime out by the hours that led up to it.

    Pay lines
    Person   Department  Hours     Pay   Rate  Category        Paid as
    Ann Lee  Front desk   8:00  240.00  30.00  regular
    Ann Lee  Front desk   2:00   82.50  41.25  daily overtime  overtime x1.5 of 22.50

    Time worked
    Line  Person   Department  From              Hours   Rate  Category        Paid as
       4  Ann Lee  Front desk  2027-01-06 08:00   8:00  30.00  regular
       4  Ann Lee  Front desk  2027-01-06 16:00   2:00  41.25  daily overtime  overtime x1.5 of 22.50

    Weekly averages
    Person   Week of     Hours  Straight pay  Average
    Ann Lee  2027-01-04  20:00        450.00    22.50

    """
  files = Files {
    rules: rules_with([at_average, after_eight_hours]),
    rates: rates_csv,
    shifts: rows,
  }

  expect files.run("--from 2027-01-06 --to 2027-01-07 --format detail") == CommandResult {
    stdout: expected,
    stderr: "overtime: warning: time outside the period isn't paid here, and is in 3 shifts\n",
  }
}

test "an overlap later in the workweek is held, and left out of the average" with scenarios {
  rows = """
    Ann Lee,Kitchen,2027-01-04 08:00,2027-01-04 18:00
    Ann Lee,Front desk,2027-01-07 08:00,2027-01-07 13:00
    Ann Lee,Front desk,2027-01-08 08:00,2027-01-08 16:00
    Ann Lee,Front desk,2027-01-08 15:00,2027-01-08 18:00
    """
  expected = """
    Hours and overtime, 2027-01-04 to 2027-01-06

    By person
             Regular  Overtime  Premium  All hours  Gross pay
    Ann Lee     8:00      2:00     0:00      10:00     170.00  INCOMPLETE
    Total       8:00      2:00     0:00      10:00     170.00  INCOMPLETE

    By department
                Regular  Overtime  Premium  All hours  Gross pay
    Front desk     0:00      0:00     0:00       0:00       0.00  INCOMPLETE
    Kitchen        8:00      2:00     0:00      10:00     170.00  INCOMPLETE
    Total          8:00      2:00     0:00      10:00     170.00  INCOMPLETE

    Overtime by department
             Daily  Weekly  Consecutive  Extra cost  Drove  Share
    Kitchen   2:00    0:00         0:00       20.00   2:00   100%  INCOMPLETE
    Total     2:00    0:00         0:00       20.00   2:00   100%  INCOMPLETE
    "Drove" shares each person's overtime out by the hours that led up to it.

    Held for review, and not counted above
    Line  Person   Department  Start             End               Overlaps
       4  Ann Lee  Front desk  2027-01-08 08:00  2027-01-08 16:00  line 5
       5  Ann Lee  Front desk  2027-01-08 15:00  2027-01-08 18:00  line 4

    """
  files = Files {
    rules: rules_with([at_average, after_eight_hours]),
    rates: rates_csv,
    shifts: rows,
  }

  result = files.run("--from 2027-01-04 --to 2027-01-06")
  expect result.stdout == expected
  expect result.exit_code == 1
}

test "earlier time in an average is refused if it has no rate" with scenarios {
  rows = day_shifts("Ann Lee,Kitchen", [6], "08:00", "18:00")
    + day_shifts("Ann Lee,Kitchen", [4], "08:00", "16:00")
  files = Files {
    rules: rules_with([at_average, after_eight_hours]),
    rates: "person,from,rate\nAnn Lee,2027-01-06,15\n",
    shifts: rows,
  }

  expect files.run("--from 2027-01-06 --to 2027-01-10 --format csv")
    == refused("overtime: shifts.csv: line 3: Ann Lee has no rate for this shift in Kitchen\n")
}

test "one person's missing rate doesn't hide that of another's average" with scenarios {
  files = Files {
    rules: rules_with([after_eight_hours, at_average]),
    rates: "person,department,from,rate\nAnn,,2027-01-06,20\n",
    shifts: day_shifts("Abe,Kitchen", [6], "08:00", "16:00")
      + day_shifts("Ann,Kitchen", [6], "08:00", "18:00")
      + day_shifts("Ann,Kitchen", [4], "08:00", "16:00"),
  }

  problems = """
    overtime: shifts.csv: line 2: Abe has no rate for this shift in Kitchen
    overtime: shifts.csv: line 4: Ann has no rate for this shift in Kitchen

    """
  expect files.run("--from 2027-01-06 --to 2027-01-10 --format csv") == refused(problems)
}

test "an unfinished week is paid at the average so far, with a warning" with scenarios {
  rows = """
    Ann Lee,Kitchen,2027-01-05 08:00,2027-01-05 15:00
    Ann Lee,Kitchen,2027-01-06 08:00,2027-01-06 17:00
    Bob Ray,Kitchen,2027-01-04 08:00,2027-01-04 18:00
    Bob Ray,Kitchen,2027-01-07 08:00,2027-01-07 16:00
    """
  dated_rates = """
    person,department,from,rate
    Ann Lee,,,15
    Ann Lee,,2027-01-06,15.10
    Bob Ray,,2027-01-06,18
    """
  lines = """
    Ann Lee,Kitchen,regular,,,480,15.10,120.80,complete
    Ann Lee,Kitchen,overtime,daily,overtime x1.5 of 15.0563,60,22.62815,22.63,complete
    Bob Ray,Kitchen,regular,,,480,18.00,144.00,complete

    """
  warnings = """
    overtime: warning: time outside the period isn't paid here, and is in 2 shifts
    overtime: warning: the averages may change, since the workweek runs to 2027-01-10 and the file has no work on its remaining days

    """
  files = Files {
    rules: rules_with([at_average, after_eight_hours]),
    rates: dated_rates,
    shifts: rows,
  }

  expect files.run("--from 2027-01-06 --to 2027-01-08 --format csv")
    == CommandResult { stdout: csv_header + lines, stderr: warnings }
}

test "with no overtime, choosing the average doesn't change the detail" with scenarios {
  own = sample_files(day_shifts("Ann,Shop", [4]))
  averaged = Files { ..own, rules: own.rules.replace(`"stacks"`, "{at_average}, \"stacks\"") }
  expect averaged.run("{first_week} --format detail") == own.run("{first_week} --format detail")
}

test "at its own rate, overtime has no average and in_average does nothing" with scenarios {
  rows = """
    Ann Lee,Front desk,2026-12-29 08:00,2026-12-29 16:00
    Ann Lee,Kitchen,2026-12-31 20:00,2027-01-01 06:00
    """
  lines = """
    Ann Lee,Front desk,regular,,,480,30.00,240.00,complete
    Ann Lee,Kitchen,regular,,,480,15.00,120.00,complete
    Ann Lee,Kitchen,overtime,daily,overtime x1.5,120,22.50,45.00,complete

    """
  fields: List<Str> = [
    `"overtime_rate": "own"`,
    `"day_starts": "06:00"`,
    after_eight_hours,
    `"premiums": [{"name": "holiday", "on": ["holiday"], "multiplier": 2, "in_average": false}]`,
  ]
  files = Files {
    rules: rules_with(fields),
    rates: rates_csv,
    shifts: rows,
    holidays: "date\n2026-12-25\n",
  }

  expect files.run("--from 2026-12-28 --to 2026-12-31 --format csv") == CommandResult {
    stdout: csv_header + lines,
    stderr: "overtime: warning: the holidays file has no date in 2027\n",
  }
}
