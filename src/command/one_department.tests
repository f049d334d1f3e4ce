// The report that --department gives.
import server/scenarios { CommandResult }
import ../samples { day_shifts }
import ./helpers {
  Files, after_eight_hours, after_forty_hours, csv_header, first_week, held_notice, refused,
  rules_with, sample_files,
}

// `more_rows` begin on line 6.
fn three_departments(overtime_rate: Str, more_rows: Str) -> Files {
  chosen = "\"overtime_rate\": \"{overtime_rate}\""
  Files {
    rules: rules_with([after_eight_hours, after_forty_hours, chosen]),
    rates: """
      person,department,rate
      Ann Lee,,15
      Ann Lee,Front desk,30
      Bob Ray,,18
      Cy Fox,,20
      Cy Fox,Spa,25
      """,
    shifts: day_shifts("Ann Lee,Front desk", [4], "08:00", "14:00")
      + day_shifts("Ann Lee,Kitchen", [5], "08:00", "12:00")
      + day_shifts("Bob Ray,Kitchen", [5], "08:00", "18:00")
      + day_shifts("Cy Fox,Laundry", [6], "08:00", "17:00")
      + more_rows,
  }
}

const laundry_overlap: Str = "Cy Fox,Laundry,2027-01-07 08:00,2027-01-07 16:00\nCy Fox,Laundry,2027-01-07 15:00,2027-01-07 18:00\n"

test "a department's report has just its own time, and no overtime table" with scenarios {
  summary = """
    Hours and overtime, 2027-01-04 to 2027-01-10, Kitchen

    By person
             Regular  Overtime  Premium  All hours  Gross pay
    Ann Lee     4:00      0:00     0:00       4:00      60.00
    Bob Ray     8:00      2:00     0:00      10:00     198.00
    Total      12:00      2:00     0:00      14:00     258.00

    By department
             Regular  Overtime  Premium  All hours  Gross pay
    Kitchen    12:00      2:00     0:00      14:00     258.00
    Total      12:00      2:00     0:00      14:00     258.00

    """
  detail = """

    Pay lines
    Person   Department  Hours     Pay   Rate  Category        Paid as
    Ann Lee  Kitchen      4:00   60.00  15.00  regular
    Bob Ray  Kitchen      8:00  144.00  18.00  regular
    Bob Ray  Kitchen      2:00   54.00  27.00  daily overtime  overtime x1.5 of 18.00

    Time worked
    Line  Person   Department  From              Hours   Rate  Category        Paid as
       3  Ann Lee  Kitchen     2027-01-05 08:00   4:00  15.00  regular
       4  Bob Ray  Kitchen     2027-01-05 08:00   8:00  18.00  regular
       4  Bob Ray  Kitchen     2027-01-05 16:00   2:00  27.00  daily overtime  overtime x1.5 of 18.00

    Weekly averages
    Person   Week of     Hours  Straight pay  Average
    Bob Ray  2027-01-04  10:00        180.00    18.00

    """
  expect three_departments("own", "").run("{first_week} --department Kitchen")
    == CommandResult { stdout: summary }

  averaged = three_departments("weighted_average", "")
  expect averaged.run("{first_week} --format detail --department Kitchen")
    == CommandResult { stdout: summary + detail }
}

test "--department matches as other names do, and the title has the report's spelling"
    with scenarios {
  expected = """
    Hours and overtime, 2027-01-04 to 2027-01-10, Front desk

    By person
             Regular  Overtime  Premium  All hours  Gross pay
    Ann Lee     6:00      0:00     0:00       6:00     180.00
    Total       6:00      0:00     0:00       6:00     180.00

    By department
                Regular  Overtime  Premium  All hours  Gross pay
    Front desk     6:00      0:00     0:00       6:00     180.00
    Total          6:00      0:00     0:00       6:00     180.00

    """
  name = each("FRONT  DESK", " front\u{a0}desk ", "Front\u{200e} desk")
  files = three_departments("own", "")
  expect files.run("{first_week} --department '{name}'") == CommandResult { stdout: expected }
}

test "the title spells a department as its row does, even with a control character" with scenarios {
  files = sample_files(day_shifts("Ann,BAR", [4]) + day_shifts("Ann,Sh\u{1b}op", [5]))
  (name, shown) = each(("bar", "Bar"), ("sh\u{1b}op", "Sh\u{fffd}op"))
  lines = files.run("{first_week} --department {name}").stdout.lines()
  expect lines[0] == "Hours and overtime, 2027-01-04 to 2027-01-10, {shown}"
  expect lines.any(line => line.starts_with("{shown} "))
}

test "a department is complete when the overlaps are those of people who aren't in it"
    with scenarios {
  lines = """
    Ann Lee,Kitchen,regular,,,240,15.00,60.00,complete
    Bob Ray,Kitchen,regular,,,480,18.00,144.00,complete
    Bob Ray,Kitchen,overtime,daily,overtime x1.5,120,27.00,54.00,complete

    """
  files = three_departments("own", laundry_overlap)
  expect files.run("{first_week} --format csv --department Kitchen")
    == CommandResult { stdout: csv_header + lines }
}

test "a department's report has its own held shifts" with scenarios {
  expected = """
    Hours and overtime, 2027-01-04 to 2027-01-10, Laundry

    By person
            Regular  Overtime  Premium  All hours  Gross pay
    Cy Fox     8:00      1:00     0:00       9:00     190.00  INCOMPLETE
    Total      8:00      1:00     0:00       9:00     190.00  INCOMPLETE

    By department
             Regular  Overtime  Premium  All hours  Gross pay
    Laundry     8:00      1:00     0:00       9:00     190.00  INCOMPLETE
    Total       8:00      1:00     0:00       9:00     190.00  INCOMPLETE

    Held for review, and not counted above
    Line  Person  Department  Start             End               Overlaps
       6  Cy Fox  Laundry     2027-01-07 08:00  2027-01-07 16:00  line 7
       7  Cy Fox  Laundry     2027-01-07 15:00  2027-01-07 18:00  line 6

    """
  files = three_departments("own", laundry_overlap)
  expect files.run("{first_week} --department Laundry")
    == CommandResult { exit_code: 1, stdout: expected, stderr: held_notice }
}

test "an overlap in another department marks its person, but isn't shown" with scenarios {
  expected = """
    Hours and overtime, 2027-01-04 to 2027-01-10, Spa

    By person
            Regular  Overtime  Premium  All hours  Gross pay
    Cy Fox     8:00      0:00     0:00       8:00     200.00  INCOMPLETE
    Total      8:00      0:00     0:00       8:00     200.00  INCOMPLETE

    By department
           Regular  Overtime  Premium  All hours  Gross pay
    Spa       8:00      0:00     0:00       8:00     200.00  INCOMPLETE
    Total     8:00      0:00     0:00       8:00     200.00  INCOMPLETE

    """
  line = "Cy Fox,Spa,regular,,,480,25.00,200.00,incomplete\n"
  files = three_departments("own", laundry_overlap + day_shifts("Cy Fox,Spa", [8]))
  expect files.run("{first_week} --department Spa")
    == CommandResult { exit_code: 1, stdout: expected, stderr: held_notice }
  expect files.run("{first_week} --department Spa --format csv")
    == CommandResult { exit_code: 1, stdout: csv_header + line, stderr: held_notice }
}

test "a department that no shift has is refused, even if it's a rate's or a person's name"
    with scenarios {
  name = each("Kitchn", "Spa", "bob ray", "")
  files = three_departments("own", "")
  expect files.run("{first_week} --department '{name}'")
    == refused("overtime: shifts.csv: no row has department \"{name}\"\n")
}

test "a second --department is refused" with scenarios {
  files = three_departments("own", "")
  result = files.run("{first_week} --department Kitchen --department Laundry")
  expect result.exit_code == 2 and result.stdout == "" and result.stderr.contains("--department")
}

test "a department with nothing to show gets an empty period's report" with scenarios {
  rows = day_shifts("Bob Ray,Grounds", [12], "08:00", "16:00")
  warning = "overtime: warning: time outside the period isn't paid here, and is in 1 shift\n"
  files = three_departments("own", rows)
  expect files.run("{first_week} --format csv --department Grounds")
    == CommandResult { stdout: csv_header, stderr: warning }

  empty = files.run("--from 2027-02-01 --to 2027-02-07 --format detail").stdout
    .replace("2027-02-01 to 2027-02-07", "2027-01-04 to 2027-01-10, Grounds")
    .replace("\nNone of these hours are overtime.\n", "")
  expect files.run("{first_week} --format detail --department Grounds")
    == CommandResult { stdout: empty, stderr: warning }
}

test "the refusals and the warnings are still about every department" with scenarios {
  rows = each(
    "Di Orr,Laundry,2027-01-08 08:00,2027-01-08 16:00",
    "Cy Fox,Laundry,2027-01-08 08:00,2027-01-09 16:00",
  )
  files = three_departments("own", rows)
  whole = files.run(first_week)
  kitchen = files.run("{first_week} --department Kitchen")
  expect whole.stderr.contains("line 6")
  expect kitchen.stderr == whole.stderr and kitchen.exit_code == whole.exit_code
}
