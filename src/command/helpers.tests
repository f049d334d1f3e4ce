// The tests in this folder run the real main on a simulated machine, with a file for each topic.
import server/scenarios { CommandResult, run_command, write_file }
import ../main
import ../samples

// All that a run reads. The rules and the rates have no defaults, so each test says which it uses.
pub data Files {
  rules: Text,
  rates: Text,
  shifts: Text,  // the rows below the header, which begin on line 2
  shifts_header: Text = "person,department,start,end",
  holidays: Text? = none,
}

// These shifts, with the rules and the rates of samples.tests.
pub fn sample_files(shifts: Str) -> Files {
  Files { rules: samples.rules_json, rates: samples.rates_csv, shifts }
}

// Puts the files on a new machine, and gives `scene` the arguments that name them.
pub fn Files.on_machine(self, scene: fn(Str)) {
  scenarios.run(main.main, autostart: false, () => {
    var arguments = "shifts.csv --rules rules.json --rates rates.csv"
    write_file("rules.json", @rules)
    write_file("rates.csv", @rates)
    write_file("shifts.csv", "{@shifts_header}\n{@shifts}")
    if @holidays is some(dates) {
      write_file("holidays.csv", dates)
      arguments.add(" --holidays holidays.csv")
    }

    scene(arguments)
  })
}

pub fn Files.run(self, options: Str) -> CommandResult {
  var result: CommandResult? = none
  @on_machine(arguments => { result = run_command("{arguments} {options}") })
  result else panic("the scene has run")
}

pub const first_week: Str = "--from 2027-01-04 --to 2027-01-10"

// A rules file for Chicago, where workweeks start on Monday, with just these other fields.
pub fn rules_with(fields: [Str]) -> Text {
  required: List<Str> = [`"time_zone": "America/Chicago"`, `"week_starts": "monday"`]
  "\{{(required + fields).join(", ")}}"
}

pub const after_eight_hours: Str = `"daily": [{"after_hours": 8, "multiplier": 1.5}]`
pub const after_forty_hours: Str = `"weekly": [{"after_hours": 40, "multiplier": 1.5}]`
pub const at_average: Str = `"overtime_rate": "weighted_average"`

pub fn refused(stderr: Str) -> CommandResult { CommandResult { exit_code: 2, stderr } }

pub const csv_header: Str =
  "person,department,category,overtime_rule,paid_as,minutes,hourly_rate,pay,status\n"

pub const held_notice: Str =
  "overtime: overlapping shifts are held for review, so some totals are incomplete\n"
