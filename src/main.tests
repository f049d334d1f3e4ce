// The command line, the refusal of files, and lost output. The other tests of main are in command/.
import server/scenarios { read_file, run_command, start_command, write_file }
import ./command/helpers { Files, first_week, refused, sample_files }
import ./samples { day_shifts }

test "the period can't end before it starts" with scenarios {
  files = sample_files("")
  result = files.run("--from 2027-01-10 --to 2027-01-04")
  expect result.exit_code == 2 and result.stderr.contains("--from is after --to")
}

test "a second rates file is refused, and doesn't replace the first" with scenarios {
  files = sample_files("")
  result = files.run("{first_week} --rates rates.csv")
  expect result.exit_code == 2 and result.stdout == "" and result.stderr.contains("--rates")
}

test "bad input is reported by file and line, and there's no report" with scenarios {
  var files = sample_files(day_shifts("Cy,Shop", [4]))
  expect files.run(first_week)
    == refused("overtime: shifts.csv: line 2: Cy has no rate for this shift in Shop\n")

  files.rates = "person,rate\nAnn,\n,20\n"
  expect files.run(first_week) == refused(
    "overtime: rates.csv: line 2: rate is blank\novertime: rates.csv: line 3: person is blank\n"
  )

  expect files.run("{first_week} --holidays gone.csv")
    == refused("overtime: gone.csv: no such file or folder\n")
}

test "ditto marks don't hide a shift" with scenarios {
  rows = `
    Ann,Shop,2027-01-04 09:00,2027-01-04 17:00,covering for Bo
    Ann,Shop,2027-01-05 09:00,2027-01-05 17:00,"
    Ann,Shop,2027-01-06 09:00,2027-01-06 17:00,"
    `
  files = Files { ..sample_files(rows), shifts_header: "person,department,start,end,note" }
  expect files.run(first_week) == refused(
    "overtime: shifts.csv: line 3: a quote mark seems to have joined two rows, so remove it or put the cell on one line\n"
  )
}

test "a report that can't be written isn't a success" with scenarios {
  sample_files("").on_machine(arguments => {
    process = start_command("{arguments} {first_week}")
    process.close_output()
    expect process.wait_for_exit(1m) == 3
  })
}

const example = embed "../example/"
const readme: Str = embed "../README.md"

// It has every part of every format, so it's also the sample that gets damaged in a thorough run.
test "the example in README.md" with scenarios {
  scenarios.run(main, autostart: false, () => {
    for (name, bytes) in example { write_file(name, bytes) }
    files = "shifts.csv --rules rules.json --rates rates.csv --holidays holidays.csv"
    result = run_command("{files} --from 2026-12-28 --to 2027-01-03")
    expect result.exit_code == 1
    expect result.stdout == read_file("report.txt")
    expect not result.stderr.contains("warning")
    expect readme.contains("```text\n{result.stdout}```")
    expect readme.contains("```text\n{result.stderr}```")
  })
}
