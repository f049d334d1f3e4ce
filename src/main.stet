// The overtime command. It reads the files, and leaves every decision to the other modules.
import cli
import io
import system
import time
import ./calendar { Period }
import ./export
import ./invalid { Invalid }
import ./names { Names }
import ./payroll { Inputs, Payroll }
import ./premiums { Holidays }
import ./rates
import ./report
import ./rulebook { Rules }
import ./shifts
import ./warnings

type Format = summary | detail | csv

// Reports a pay period's regular, overtime and premium hours, and their cost.
data Options {
  shifts: cli.File,
  rules: cli.File,      // the employer's rules, as JSON
  rates: cli.File,      // hourly pay rates, as CSV
  holidays: cli.File?,  // holiday dates, as CSV
  from: time.Date,      // the first workday of the pay period
  to: time.Date,        // the last workday of the pay period
  department: Text?,    // report on just this department
  format: Format = :summary,
} where from <= to, "--from is after --to"

Options is cli.Cli {
  shifts as "SHIFTS", department as "--department NAME", format as "--format"
}

table Exit    | code: u8 {
  complete    | 0
  incomplete  | 1
  refused     | 2
  output_lost | 3
}

// The input can't be used, for each of these reasons.
data Refused { messages: List<Text> }

fn refusal(file: cli.File, invalid: Invalid) -> Refused {
  Refused { messages: invalid.problems.map(problem => "{file.text()}: {problem}") }
}

fn load<T: Owned>(file: cli.File, parse: fn(Str) -> T fails Invalid) -> T {
  text = io.read_text(file.path()) catch e { fail Refused { messages: ["{e.unquoted()}"] } }
  parse(text) catch invalid { fail refusal(file, invalid) }
}

fn load_holidays(file: cli.File?, rules: Rules) -> Holidays {
  if file is some(given) { return load(given, text => premiums.parse_holidays(text)) }
  if rules.has_holiday_premium() {
    fail Refused { messages: ["the rules have a holiday premium, so --holidays is needed"] }
  }

  Set()
}

fn load_inputs(options: Options) -> Inputs {
  rules = load(options.rules, text => rulebook.parse(text))
  var names = Names.new(rules.departments)
  holidays = load_holidays(options.holidays, rules)
  pay_rates = load(options.rates, text => rates.parse(text, edit names))
  worked = load(options.shifts, text => shifts.parse(text, rules.calendar, edit names))
  Inputs { rules, rates: pay_rates, holidays, shifts: worked }
}

// The whole period is worked out even for one department, so its refusals are the same.
fn payroll_to_show(options: Options, inputs: Inputs, period: Period) -> Payroll {
  whole = payroll.work_out(inputs, period) catch e { fail refusal(options.shifts, e) }
  name = options.department else return whole
  department = shifts.find_department(inputs.shifts, name)
    else fail refusal(options.shifts, Invalid { problems: ["no row has department \"{name}\""] })
  whole.narrowed_to(department, inputs.rules.thresholds.week_starts)
}

fn run(options: Options) -> Exit {
  inputs = load_inputs(options)
  period = Period { first: options.from.day_number(), last: options.to.day_number() }
  worked_out = payroll_to_show(options, inputs, period)

  output = match options.format {
    :summary => report.summary(worked_out, inputs.rules)
    :detail =>
      report.summary(worked_out, inputs.rules) + report.detail(worked_out, inputs.rules.calendar)
    :csv => export.pay_lines(worked_out)
  }

  io.write_stdout(output) catch e {
    complain("output was lost: {e}")
    return :output_lost
  }

  for warning in warnings.about(inputs, period) { complain("warning: {warning}") }
  if worked_out.is_complete() { return :complete }
  complain("overlapping shifts are held for review, so some totals are incomplete")
  :incomplete
}

fn complain(message: Str) {
  _ = io.report(0, "overtime: {system.unquoted_line(message)}")
}

fn main() -> u8 {
  options = cli.read<Options>("overtime", reject_repeats: true) catch e { return cli.report(e) }
  exit = run(options) catch refused {
    for message in refused.messages { complain(message) }
    Exit.refused
  }

  exit.code
}
