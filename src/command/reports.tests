// The summary, the detail and the CSV, and their marks for overlaps.
import server/scenarios { CommandResult }
import ../samples { day_shifts }
import ./helpers {
  Files, after_forty_hours, csv_header, first_week, held_notice, rules_with, sample_files,
}

test "a complete period" with scenarios {
  rows = day_shifts("Bo,Bar", [4], "21:00", "23:15") + day_shifts("Ann,Shop", [4], "09:00", "19:00")
  expected = """
    Hours and overtime, 2027-01-04 to 2027-01-10

    By person
           Regular  Overtime  Premium  All hours  Gross pay
    Ann       8:00      2:00     0:00      10:00     220.00
    Bo        1:00      0:00     1:15       2:15      36.27
    Total     9:00      2:00     1:15      12:15     256.27

    By department
           Regular  Overtime  Premium  All hours  Gross pay
    Bar       1:00      0:00     1:15       2:15      36.27
    Shop      8:00      2:00     0:00      10:00     220.00
    Total     9:00      2:00     1:15      12:15     256.27

    Overtime by department
           Daily  Weekly  Consecutive  Extra cost  Drove  Share
    Shop    2:00    0:00         0:00       20.00   2:00   100%
    Total   2:00    0:00         0:00       20.00   2:00   100%
    "Drove" shares each person's overtime out by the hours that led up to it.

    """
  files = sample_files(rows)
  expect files.run(first_week) == CommandResult { stdout: expected }
}

test "the pay that Extra cost is measured from is rounded once" with scenarios {
  expected = """
    Hours and overtime, 2027-01-04 to 2027-01-10

    By person
           Regular  Overtime  Premium  All hours  Gross pay
    Bo       24:00      1:30     0:00      25:30     394.01
    Total    24:00      1:30     0:00      25:30     394.01

    By department
           Regular  Overtime  Premium  All hours  Gross pay
    Shop     24:00      1:30     0:00      25:30     394.01
    Total    24:00      1:30     0:00      25:30     394.01

    Overtime by department
           Daily  Weekly  Consecutive  Extra cost  Drove  Share
    Shop    1:30    0:00         0:00       11.25   1:30   100%
    Total   1:30    0:00         0:00       11.25   1:30   100%
    "Drove" shares each person's overtime out by the hours that led up to it.

    """
  files = sample_files(day_shifts("Bo,Shop", [4, 5, 6], "08:00", "16:30"))
  expect files.run(first_week) == CommandResult { stdout: expected }
}

test "the detail shows each pay line and each stretch, after the summary" with scenarios {
  expected = """

    Pay lines
    Person  Department  Hours     Pay    Rate  Category        Paid as
    Bo      Bar          7:00  105.07   15.01  regular
    Bo      Bar          1:00   25.52  25.515  daily overtime  overtime x1.5 & night +2
    Bo      Bar          1:30   25.52   17.01  premium         night +2

    Time worked
    Line  Person  Department  From              Hours    Rate  Category        Paid as
       2  Bo      Bar         2027-01-04 15:00   7:00   15.01  regular
       2  Bo      Bar         2027-01-04 22:00   1:00   17.01  premium         night +2
       2  Bo      Bar         2027-01-04 23:00   1:00  25.515  daily overtime  overtime x1.5 & night +2
       2  Bo      Bar         2027-01-05 00:00   0:30   17.01  premium         night +2

    """
  files = sample_files("Bo,Bar,2027-01-04 15:00,2027-01-05 00:30\n")
  summary = files.run(first_week).stdout
  expect files.run("{first_week} --format detail") == CommandResult { stdout: summary + expected }
}

test "the CSV has the odd minutes, and their pay to the nearest cent" with scenarios {
  lines = """
    Bo,Bar,regular,,,480,15.01,120.08,complete
    Bo,Bar,overtime,daily,overtime x1.5,37,22.515,13.88,complete

    """
  files = sample_files(day_shifts("Bo,Bar", [4], "08:59", "17:36"))
  expect files.run("{first_week} --format csv") == CommandResult { stdout: csv_header + lines }
}

test "the CSV marks an incomplete person, and runs no formula" with scenarios {
  rows = day_shifts("Ann,=A1", [4], "09:00", "18:00") + day_shifts("Bo,Bar", [4, 5, 5])
  lines = """
    "Ann","'=A1","regular","","","480","20.00","160.00","complete"
    "Ann","'=A1","overtime","daily","overtime x1.5","60","30.00","30.00","complete"
    Bo,Bar,regular,,,480,15.01,120.08,incomplete
    Bo,Bar,held,,,,,,incomplete
    Bo,Bar,held,,,,,,incomplete

    """
  files = sample_files(rows)
  result = files.run("{first_week} --format csv")
  expect result.stdout == csv_header + lines
  expect result.exit_code == 1
}

test "an overlap marks its person, their departments and the total" with scenarios {
  rows = day_shifts("Bo,Bar", [4])
    + day_shifts("Bo,Yard", [4], "16:00", "18:00")
    + day_shifts("Ann,Shop", [4])
  expected = """
    Hours and overtime, 2027-01-04 to 2027-01-10

    By person
           Regular  Overtime  Premium  All hours  Gross pay
    Ann       8:00      0:00     0:00       8:00     160.00
    Bo        0:00      0:00     0:00       0:00       0.00  INCOMPLETE
    Total     8:00      0:00     0:00       8:00     160.00  INCOMPLETE

    By department
           Regular  Overtime  Premium  All hours  Gross pay
    Bar       0:00      0:00     0:00       0:00       0.00  INCOMPLETE
    Shop      8:00      0:00     0:00       8:00     160.00
    Yard      0:00      0:00     0:00       0:00       0.00  INCOMPLETE
    Total     8:00      0:00     0:00       8:00     160.00  INCOMPLETE

    None of these hours are overtime.

    Held for review, and not counted above
    Line  Person  Department  Start             End               Overlaps
       2  Bo      Bar         2027-01-04 09:00  2027-01-04 17:00  line 3
       3  Bo      Yard        2027-01-04 16:00  2027-01-04 18:00  line 2

    """
  files = sample_files(rows)
  expect files.run(first_week)
    == CommandResult { exit_code: 1, stdout: expected, stderr: held_notice }
}

test "an overlap marks a department that only drove overtime from before the period"
    with scenarios {
  rows = day_shifts("Ann,Shop", [4, 5, 6, 7, 8]) + day_shifts("Ann,Bar", [9, 10, 10])
  files = sample_files(rows)
  summary = files.run("--from 2027-01-09 --to 2027-01-10").stdout
  expect summary.lines().filter(line => line.starts_with("Shop"))
    == ["Shop    0:00    0:00         0:00        0.00   6:40    83%  INCOMPLETE"]
}

test "a department that only drove overtime is marked in that table alone" with scenarios {
  rows = day_shifts("Ann,Shop", [4, 5, 6, 7, 8], "08:00", "16:00")
    + day_shifts("Ann,Bar", [9, 10], "08:00", "16:00")
    + day_shifts("Ann,Bar", [10], "15:00", "18:00")
  expected = """
    Hours and overtime, 2027-01-09 to 2027-01-10

    By person
           Regular  Overtime  Premium  All hours  Gross pay
    Ann       0:00      8:00     0:00       8:00     240.00  INCOMPLETE
    Total     0:00      8:00     0:00       8:00     240.00  INCOMPLETE

    By department
           Regular  Overtime  Premium  All hours  Gross pay
    Bar       0:00      8:00     0:00       8:00     240.00  INCOMPLETE
    Total     0:00      8:00     0:00       8:00     240.00  INCOMPLETE

    Overtime by department
           Daily  Weekly  Consecutive  Extra cost  Drove  Share
    Shop    0:00    0:00         0:00        0.00   6:40    83%  INCOMPLETE
    Bar     0:00    8:00         0:00       80.00   1:20    17%  INCOMPLETE
    Total   0:00    8:00         0:00       80.00   8:00   100%  INCOMPLETE
    "Drove" shares each person's overtime out by the hours that led up to it.

    Held for review, and not counted above
    Line  Person  Department  Start             End               Overlaps
       8  Ann     Bar         2027-01-10 08:00  2027-01-10 16:00  line 9
       9  Ann     Bar         2027-01-10 15:00  2027-01-10 18:00  line 8

    """
  files = Files {
    rules: rules_with([after_forty_hours]),
    rates: "person,department,from,rate\nAnn,,,20\n",
    shifts: rows,
  }

  result = files.run("--from 2027-01-09 --to 2027-01-10 --format summary")
  expect result.stdout == expected
  expect result.exit_code == 1
}

test "overlaps exit with 1 in every format, however many people have them" with scenarios {
  rows = day_shifts("Ann,Shop", [4, 4]) + day_shifts("Bo,Bar", each([5, 6], [5, 5]))
  files = sample_files(rows)
  expect files.run("{first_week} --format {each("summary", "detail", "csv")}").exit_code == 1
}

test "a time that the clocks repeated is printed with its offset" with scenarios {
  rows = """
    Ann Lee,Bar,2026-11-01 00:00,2026-11-01 01:00-05:00
    Ann Lee,Bar,2026-11-01 01:00-05:00,2026-11-01 01:30-05:00
    Ann Lee,Bar,2026-11-01 01:45-05:00,2026-11-01 01:15-06:00
    Ann Lee,Bar,2026-11-01 01:00-06:00,2026-11-01 02:00
    """
  expected = """
    Hours and overtime, 2026-10-26 to 2026-11-01

    By person
             Regular  Overtime  Premium  All hours  Gross pay
    Ann Lee     1:30      0:00     0:00       1:30      30.00  INCOMPLETE
    Total       1:30      0:00     0:00       1:30      30.00  INCOMPLETE

    By department
           Regular  Overtime  Premium  All hours  Gross pay
    Bar       1:30      0:00     0:00       1:30      30.00  INCOMPLETE
    Total     1:30      0:00     0:00       1:30      30.00  INCOMPLETE

    None of these hours are overtime.

    Held for review, and not counted above
    Line  Person   Department  Start                   End                     Overlaps
       4  Ann Lee  Bar         2026-11-01 01:45-05:00  2026-11-01 01:15-06:00  line 5
       5  Ann Lee  Bar         2026-11-01 01:00-06:00  2026-11-01 02:00        line 4

    Pay lines
    Person   Department  Hours    Pay   Rate  Category  Paid as
    Ann Lee  Bar          1:30  30.00  20.00  regular

    Time worked
    Line  Person   Department  From                    Hours   Rate  Category  Paid as
       2  Ann Lee  Bar         2026-11-01 00:00         1:00  20.00  regular
       3  Ann Lee  Bar         2026-11-01 01:00-05:00   0:30  20.00  regular

    """
  files = Files { rules: rules_with([]), rates: "person,rate\nAnn Lee,20\n", shifts: rows }
  result = files.run("--from 2026-10-26 --to 2026-11-01 --format detail")
  expect result.stdout == expected
  expect result.exit_code == 1
}
