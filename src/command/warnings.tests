// Warnings go to standard error, and leave the report and the exit code as they are.
import server/scenarios { CommandResult }
import ../samples { day_shifts }
import ./helpers {
  Files, after_eight_hours, after_forty_hours, at_average, csv_header, first_week, rules_with,
  sample_files,
}

const holiday_premium: Str = `"premiums": [{"name": "holiday", "on": ["holiday"], "multiplier": 2}]`

test "a warning goes to standard error, and doesn't fail the run" with scenarios {
  files = sample_files(day_shifts("Ann,Shop", [4, 11]))
  result = files.run(first_week)
  expect result.exit_code == 0
  expect result.stderr
    == "overtime: warning: time outside the period isn't paid here, and is in 1 shift\n"
}

test "a night shift into the period doesn't end the warning about earlier days" with scenarios {
  rows = day_shifts("Ann,Kitchen", [7, 8, 9], "08:00", "16:00")
    + "Bob,Kitchen,2027-01-06 22:00,2027-01-07 06:00\n"
  lines = """
    Ann,Kitchen,regular,,,1440,20.00,480.00,complete
    Bob,Kitchen,regular,,,360,20.00,120.00,complete

    """
  warnings = """
    overtime: warning: time outside the period isn't paid here, and is in 1 shift
    overtime: warning: work from 2027-01-04 on counts toward this period's overtime, but the file has none before 2027-01-07, apart from shifts that run into the period

    """
  files = Files {
    rules: rules_with([after_forty_hours]),
    rates: "person,department,from,rate\nAnn,,,20\nBob,,,20\n",
    shifts: rows,
  }

  expect files.run("--from 2027-01-07 --to 2027-01-13 --format csv")
    == CommandResult { stdout: csv_header + lines, stderr: warnings }
}

test "a misspelled person before the period is pointed out" with scenarios {
  rows = day_shifts("Ann Le,Bar", [4], "08:00", "20:00")
    + day_shifts("Ann Lee,Bar", [5, 6, 7], "08:00", "20:00")
  warnings = """
    overtime: warning: time outside the period isn't paid here, and is in 2 shifts
    overtime: warning: Ann Le has no rates, but has earlier work that counts toward this period's overtime, first on line 2

    """
  files = Files {
    rules: rules_with([after_forty_hours]),
    rates: "person,rate\nAnn Lee,20\n",
    shifts: rows,
  }

  expect files.run("--from 2027-01-06 --to 2027-01-10 --format csv") == CommandResult {
    stdout: csv_header + "Ann Lee,Bar,regular,,,1440,20.00,480.00,complete\n",
    stderr: warnings,
  }
}

test "a misspelled person after the period is pointed out, if there's an average" with scenarios {
  rows =
    day_shifts("Ann,Kitchen", [4], "08:00", "18:00") + day_shifts("Anne,Bar", [8], "08:00", "16:00")
  lines = """
    Ann,Kitchen,regular,,,480,20.00,160.00,complete
    Ann,Kitchen,overtime,daily,overtime x1.5 of 20.00,120,30.00,60.00,complete

    """
  warnings = """
    overtime: warning: time outside the period isn't paid here, and is in 1 shift
    overtime: warning: Anne has no rates, but has later work that counts toward this period's overtime, first on line 3

    """
  files = Files {
    rules: rules_with([after_eight_hours, at_average]),
    rates: "person,department,from,rate\nAnn,,,20\nAnn,Bar,,29\n",
    shifts: rows,
  }

  expect files.run("--from 2027-01-04 --to 2027-01-06 --format csv")
    == CommandResult { stdout: csv_header + lines, stderr: warnings }
}

test "last year's holidays file is pointed out" with scenarios {
  files = Files {
    rules: rules_with([holiday_premium]),
    rates: "person,rate\nAnn Lee,20\n",
    shifts: day_shifts("Ann Lee,Bar", [1], "08:00", "16:00"),
    holidays: "date\n2026-01-01\n2026-12-25\n",
  }

  expect files.run("--from 2026-12-28 --to 2027-01-03 --format csv") == CommandResult {
    stdout: csv_header + "Ann Lee,Bar,regular,,,480,20.00,160.00,complete\n",
    stderr: "overtime: warning: the holidays file has no date in 2027\n",
  }
}

test "the next year's holidays are checked when the last workday runs into it" with scenarios {
  rows = "Ann Lee,Bar,2026-12-31 22:00,2027-01-01 06:00\n"
  files = Files {
    rules: rules_with([holiday_premium, `"day_starts": "06:00"`]),
    rates: "person,rate\nAnn Lee,20\n",
    shifts: rows,
    holidays: "date\n2026-12-25\n",
  }

  expect files.run("--from 2026-12-28 --to 2026-12-31 --format csv") == CommandResult {
    stdout: csv_header + "Ann Lee,Bar,regular,,,480,20.00,160.00,complete\n",
    stderr: "overtime: warning: the holidays file has no date in 2027\n",
  }
}
