// Points out input that's allowed, but would give the wrong pay if it were a slip.
import ./calendar { Calendar, Day, Period, date_of, minutes_per_day }
import ./payroll { Inputs }
import ./rulebook { Rules }
import ./shifts { Shift }
import ./timesheet { minutes_in, touches }

fn long_shifts(inputs: Inputs, counted: Period) -> List<Text> {
  inputs.shifts
    .filter(shift => shift.end - shift.start > minutes_per_day)
    .filter(shift => touches(shift, inputs.rules.calendar, counted))
    .map(shift => "{shift.person}'s shift on line {shift.line} lasts more than 24 hours")
}

// A shift with a mistyped date would otherwise go unpaid without a word.
fn unpaid_shifts(inputs: Inputs, period: Period) -> Text? {
  calendar = inputs.rules.calendar
  outside = inputs.shifts.count(shift => {
    not period.has(calendar.workday_at(shift.start))
      or not period.has(calendar.workday_at(shift.end - 1))
  })

  if outside == 0 { return none }
  "time outside the period isn't paid here, and is in {outside.with_noun("shift", "shifts")}"
}

// The days before the period that count toward its overtime, if there are any.
fn earlier_days(rules: Rules, period: Period) -> Period? {
  first = timesheet.counted_days(rules, period).first
  if first == period.first { none } else { Period { first, last: period.first - 1 } }
}

// The same after the period, which only an average needs.
fn later_days(rules: Rules, period: Period) -> Period? {
  last = timesheet.counted_days(rules, period).last
  if last == period.last { none } else { Period { first: period.last + 1, last } }
}

// A shift that runs into the period is in the file anyway, so it's no sign that earlier ones are.
fn missing_history(inputs: Inputs, period: Period) -> Text? {
  spec first = timesheet.first_counted(inputs.rules, period)
  claim (result is none)
    == (first == period.first or any shift in inputs.shifts {
      minutes_in(shift, inputs.rules.calendar, first, period.first - 1) > 0
        and minutes_in(shift, inputs.rules.calendar, period.first, period.last) == 0
    })

  earlier = try earlier_days(inputs.rules, period)
  var exception = ""
  for shift in inputs.shifts {
    if not touches(shift, inputs.rules.calendar, earlier) { continue }
    if not touches(shift, inputs.rules.calendar, period) { return none }
    exception = ", apart from shifts that run into the period"
  }

  "work from {date_of(earlier.first)} on counts toward this period's overtime, but the file has none before {date_of(period.first)}{exception}"
}

// The harm, stated without the days that count: I add the shifts that my period has to pay or hold,
// and am no longer told that the earlier ones are missing.
pub proof fn own_shifts_never_end_warning(inputs: Inputs, added: Inputs, period: Period) {
  require identical(added.rules, inputs.rules)
  require every shift in added.shifts {
    inputs.shifts.has(shift)
      or minutes_in(shift, inputs.rules.calendar, period.first, period.last) > 0
  }

  claim if missing_history(inputs, period) returns before
      and missing_history(added, period) returns after {
    before is none or after is not none
  }
}

fn unfinished_week(inputs: Inputs, period: Period) -> Text? {
  later = try later_days(inputs.rules, period)
  if inputs.shifts.any(shift => touches(shift, inputs.rules.calendar, later)) { return none }
  "the averages may change, since the workweek runs to {date_of(later.last)} and the file has no work on its remaining days"
}

type Side = earlier | later

// Which side of the period has time from this shift that counts toward it.
fn counted_side(shift: Shift, rules: Rules, period: Period) -> Side? {
  if earlier_days(rules, period) is some(days) and touches(shift, rules.calendar, days) {
    return :earlier
  }

  later = try later_days(rules, period)
  if touches(shift, rules.calendar, later) { :later } else { none }
}

// Work outside the period may need no rate, so a misspelled name would take it out of its person's
// overtime or average. Returns each name that has such work and no rates, with its first line.
fn names_without_rates(inputs: Inputs, period: Period) -> Map<Text, (Int, Side)> {
  spec first = timesheet.first_counted(inputs.rules, period)
  spec last = timesheet.last_counted(inputs.rules, period)
  claim every name: Text {
    result.has(name)
      == (not inputs.rates.has(name) and any shift in inputs.shifts {
        shift.person == name
          and (minutes_in(shift, inputs.rules.calendar, first, period.first - 1) > 0
            or minutes_in(shift, inputs.rules.calendar, period.last + 1, last) > 0)
      })
  }

  var lines = Map<Text, (Int, Side)>()
  for shift in inputs.shifts {
    if not inputs.rates.has(shift.person)
        and counted_side(shift, inputs.rules, period) is some(side) {
      _ = lines.get_or_insert(shift.person, (shift.line, side))
    }
  }

  lines
}

// The year in which a workday ends. One that starts after midnight runs into the next date.
fn closing_year(calendar: Calendar, day: Day) -> Int {
  date_of(if calendar.day_starts > 0 { day + 1 } else { day }).year
}

// Last year's holidays file would otherwise leave every holiday unpaid.
fn years_without_holidays(inputs: Inputs, period: Period) -> List<Int> {
  spec last_date = if inputs.rules.calendar.day_starts == 0 { period.last } else { period.last + 1 }
  claim every year: Int {
    result.has(year)
      == ((any premium in inputs.rules.premiums { premium.on.has(:holiday) })
        and date_of(period.first).year <= year <= date_of(last_date).year
        and every day in inputs.holidays { date_of(day).year != year })
  }

  var missing = List<Int>()
  if not inputs.rules.has_holiday_premium() { return missing }
  covered = Set.of(inputs.holidays.map(day => date_of(day).year))
  first = date_of(period.first).year
  for year in first..closing_year(inputs.rules.calendar, period.last) + 1 {
    invariant every done: Int {
      missing.has(done) == (first <= done < year and not covered.has(done))
    }

    if not covered.has(year) { missing.push(year) }
  }

  missing
}

pub fn about(inputs: Inputs, period: Period) -> List<Text> {
  counted = timesheet.counted_days(inputs.rules, period)
  var warnings = long_shifts(inputs, counted)
  if unpaid_shifts(inputs, period) is some(warning) { warnings.push(warning) }
  if missing_history(inputs, period) is some(warning) { warnings.push(warning) }
  if unfinished_week(inputs, period) is some(warning) { warnings.push(warning) }
  for name, (line, side) in names_without_rates(inputs, period) {
    warnings.push(
      "{name} has no rates, but has {side.name} work that counts toward this period's overtime, first on line {line}"
    )
  }

  for year in years_without_holidays(inputs, timesheet.priced_days(inputs.rules, period)) {
    warnings.push("the holidays file has no date in {year}")
  }

  warnings
}
