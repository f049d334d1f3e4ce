// Points out input that's allowed, but would give the wrong pay if it were a slip.
import ./calendar { Period, date_of, minutes_per_day }
import ./payroll { Inputs }
import ./timesheet { touches }

fn long_shifts(inputs: Inputs, counted: Period) -> List<Text> {
  inputs.shifts
    .filter(shift => shift.end - shift.start > minutes_per_day)
    .filter(shift => touches(shift, inputs.rules.calendar, counted))
    .map(shift => "{shift.person}'s shift on line {shift.line} lasts more than 24 hours")
}

// A shift with a mistyped date would otherwise go unpaid without a word.
fn unpaid_shifts(inputs: Inputs, period: Period) -> Text? {
  calendar = inputs.rules.calendar
  outside = inputs.shifts.count(shift => {
    not period.has(calendar.workday_at(shift.start))
      or not period.has(calendar.workday_at(shift.end - 1))
  })

  if outside == 0 { return none }
  "time outside the period isn't paid here, and is in {outside.with_noun("shift", "shifts")}"
}

fn missing_history(inputs: Inputs, period: Period, counted: Period) -> Text? {
  if counted.first == period.first { return none }
  earlier = Period { first: counted.first, last: period.first - 1 }
  if inputs.shifts.any(shift => touches(shift, inputs.rules.calendar, earlier)) { return none }
  "work from {date_of(earlier.first)} on counts toward this period's overtime, but the file has none before {date_of(period.first)}"
}

pub fn about(inputs: Inputs, period: Period) -> List<Text> {
  counted = timesheet.counted_days(inputs.rules, period)
  var warnings = long_shifts(inputs, counted)
  if unpaid_shifts(inputs, period) is some(warning) { warnings.push(warning) }
  if missing_history(inputs, period, counted) is some(warning) { warnings.push(warning) }
  warnings
}
