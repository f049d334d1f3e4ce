// These tests run the real main on a simulated machine.
import server/scenarios { CommandResult, run_command, start_command, write_file }
import ./samples { day_shifts }

const files = "shifts.csv --rules rules.json --rates rates.csv"
const first_week = "{files} --from 2027-01-04 --to 2027-01-10"

fn with_shifts(rows: Str, scene: fn()) {
  scenarios.run(main, autostart: false, () => {
    write_file("rules.json", samples.rules_json)
    write_file("rates.csv", samples.rates_csv)
    write_file("shifts.csv", "person,department,start,end\n{rows}")
    scene()
  })
}

fn refused(stderr: Str) -> CommandResult { CommandResult { exit_code: 2, stderr } }

test "a complete period" with scenarios {
  rows = day_shifts("Bo,Bar", [4], "21:00", "23:15") + day_shifts("Ann,Shop", [4], "09:00", "19:00")
  expected = """
    Hours and overtime, 2027-01-04 to 2027-01-10

    By person
           Regular  Overtime  Premium  All hours  Gross pay
    Ann       8:00      2:00     0:00      10:00     220.00
    Bo        1:00      0:00     1:15       2:15      36.27
    Total     9:00      2:00     1:15      12:15     256.27

    By department
           Regular  Overtime  Premium  All hours  Gross pay
    Bar       1:00      0:00     1:15       2:15      36.27
    Shop      8:00      2:00     0:00      10:00     220.00
    Total     9:00      2:00     1:15      12:15     256.27

    Overtime by department
           Daily  Weekly  Consecutive  Extra cost  Drove  Share
    Shop    2:00    0:00         0:00       20.00   2:00   100%
    Total   2:00    0:00         0:00       20.00   2:00   100%
    "Drove" shares each person's overtime out by the hours that led up to it.

    """
  with_shifts(rows, () => {
    expect run_command(first_week) == CommandResult { stdout: expected }
  })
}

test "an overlap marks its person, their departments and the total" with scenarios {
  rows = day_shifts("Bo,Bar", [4])
    + day_shifts("Bo,Yard", [4], "16:00", "18:00")
    + day_shifts("Ann,Shop", [4])
  expected = """
    Hours and overtime, 2027-01-04 to 2027-01-10

    By person
           Regular  Overtime  Premium  All hours  Gross pay
    Ann       8:00      0:00     0:00       8:00     160.00
    Bo        0:00      0:00     0:00       0:00       0.00  INCOMPLETE
    Total     8:00      0:00     0:00       8:00     160.00  INCOMPLETE

    By department
           Regular  Overtime  Premium  All hours  Gross pay
    Bar       0:00      0:00     0:00       0:00       0.00  INCOMPLETE
    Shop      8:00      0:00     0:00       8:00     160.00
    Yard      0:00      0:00     0:00       0:00       0.00  INCOMPLETE
    Total     8:00      0:00     0:00       8:00     160.00  INCOMPLETE

    None of these hours are overtime.

    Held for review, and not counted above
    Line  Person  Department  Start             End               Overlaps
       2  Bo      Bar         2027-01-04 09:00  2027-01-04 17:00  line 3
       3  Bo      Yard        2027-01-04 16:00  2027-01-04 18:00  line 2

    """
  with_shifts(rows, () => {
    expect run_command(first_week) == CommandResult {
      exit_code: 1,
      stdout: expected,
      stderr: "overtime: overlapping shifts are held for review, so some totals are incomplete\n",
    }
  })
}

test "bad input is reported by file and line, and there's no report" with scenarios {
  with_shifts(day_shifts("Cy,Shop", [4]), () => {
    expect run_command(first_week)
      == refused("overtime: shifts.csv: line 2: Cy has no rate for this shift in Shop\n")

    write_file("rates.csv", "person,rate\nAnn,\n,20\n")
    expect run_command(first_week) == refused(
      "overtime: rates.csv: line 2: rate is blank\novertime: rates.csv: line 3: person is blank\n"
    )

    expect run_command("{first_week} --holidays gone.csv")
      == refused("overtime: gone.csv: no such file or folder\n")
  })
}

test "a holiday premium needs the holidays" with scenarios {
  with_shifts(day_shifts("Ann,Shop", [4]), () => {
    premium = `"on": ["holiday"]`
    write_file("rules.json", samples.rules_json.replace(`"from": "22:00", "to": "06:00"`, premium))
    expect run_command(first_week)
      == refused("overtime: the rules have a holiday premium, so --holidays is needed\n")

    write_file("holidays.csv", "date\n2027-01-04\n")
    expect run_command("{first_week} --holidays holidays.csv").stdout.contains(" 176.00\n")
  })
}

test "the period can't end before it starts" with scenarios {
  with_shifts("", () => {
    result = run_command("{files} --from 2027-01-10 --to 2027-01-04")
    expect result.exit_code == 2 and result.stderr.contains("--from is after --to")
  })
}

test "a report that can't be written isn't a success" with scenarios {
  with_shifts("", () => {
    process = start_command(first_week)
    process.close_output()
    expect process.wait_for_exit(1m) == 3
  })
}
