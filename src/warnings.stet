// Points out input that's allowed, but would give the wrong pay if it were a slip.
// Each kind of warning has a function, which returns its messages.
import ./calendar { Calendar, Day, Period, date_of, minutes_per_day }
import ./payroll { Inputs }
import ./rulebook { Rules }
import ./shifts { Shift }
import ./timesheet { minutes_in, touches }

pub fn about(inputs: Inputs, period: Period) -> List<Text> {
  long_shifts(inputs, period)
    + unpaid_shifts(inputs, period)
    + missing_history(inputs, period)
    + unfinished_week(inputs, period)
    + unknown_people(inputs, period)
    + missing_holidays(inputs, period)
}

fn long_shifts(inputs: Inputs, period: Period) -> List<Text> {
  counted = timesheet.counted_days(inputs.rules, period)
  inputs.shifts
    .filter(shift => shift.end - shift.start > minutes_per_day)
    .filter(shift => touches(shift, inputs.rules.calendar, counted))
    .map(shift => "{shift.person}'s shift on line {shift.line} lasts more than 24 hours")
}

// A shift with a mistyped date would otherwise go unpaid without a word.
fn unpaid_shifts(inputs: Inputs, period: Period) -> List<Text> {
  calendar = inputs.rules.calendar
  outside = inputs.shifts.count(shift => {
    not period.has(calendar.workday_at(shift.start))
      or not period.has(calendar.workday_at(shift.end - 1))
  })

  if outside == 0 { return [] }
  ["time outside the period isn't paid here, and is in {outside.with_noun("shift", "shifts")}"]
}

// The days before the period that count toward its overtime, if there are any.
fn earlier_days(rules: Rules, period: Period) -> Period? {
  first = timesheet.counted_days(rules, period).first
  if first == period.first { none } else { Period { first, last: period.first - 1 } }
}

// The same after the period, which only an average needs.
fn later_days(rules: Rules, period: Period) -> Period? {
  last = timesheet.counted_days(rules, period).last
  if last == period.last { none } else { Period { first: period.last + 1, last } }
}

// What the file has on the earlier days. A shift that runs into the period is in the file anyway,
// so it's no sign that earlier ones are.
type History = present | only_into_period | absent

fn history_in(shifts: [Shift], calendar: Calendar, earlier: Period, period: Period) -> History {
  var history = History.absent
  for shift in shifts {
    if not touches(shift, calendar, earlier) { continue }
    if not touches(shift, calendar, period) { return :present }
    history = :only_into_period
  }

  history
}

fn missing_history(inputs: Inputs, period: Period) -> List<Text> {
  spec first = timesheet.first_counted(inputs.rules, period)
  claim result.is_empty()
    == (first == period.first or any shift in inputs.shifts {
      minutes_in(shift, inputs.rules.calendar, first, period.first - 1) > 0
        and minutes_in(shift, inputs.rules.calendar, period.first, period.last) == 0
    })

  earlier = earlier_days(inputs.rules, period) else return []
  warning = "work from {date_of(earlier.first)} on counts toward this period's overtime, but the file has none before {date_of(period.first)}"
  match history_in(inputs.shifts, inputs.rules.calendar, earlier, period) {
    :present => []
    :only_into_period => ["{warning}, apart from shifts that run into the period"]
    :absent => [warning]
  }
}

// The harm, stated without the days that count: I add the shifts that my period has to pay or hold,
// and am no longer told that the earlier ones are missing.
pub proof fn own_shifts_never_end_warning(inputs: Inputs, added: Inputs, period: Period) {
  require identical(added.rules, inputs.rules)
  require every shift in added.shifts {
    inputs.shifts.has(shift)
      or minutes_in(shift, inputs.rules.calendar, period.first, period.last) > 0
  }

  claim if missing_history(inputs, period) returns before
      and missing_history(added, period) returns after {
    before.is_empty() or not after.is_empty()
  }
}

fn unfinished_week(inputs: Inputs, period: Period) -> List<Text> {
  later = later_days(inputs.rules, period) else return []
  if inputs.shifts.any(shift => touches(shift, inputs.rules.calendar, later)) { return [] }
  [
    "the averages may change, since the workweek runs to {date_of(later.last)} and the file has no work on its remaining days",
  ]
}

type Side = earlier | later

// Which side of the period has time from this shift that counts toward it.
fn counted_side(shift: Shift, calendar: Calendar, earlier: Period?, later: Period?) -> Side? {
  if earlier is some(days) and touches(shift, calendar, days) { return :earlier }
  if touches(shift, calendar, try later) { :later } else { none }
}

// Returns each name that has no rates but has work outside the period that counts toward it, with
// the first such line.
fn names_without_rates(inputs: Inputs, period: Period) -> Map<Text, (Int, Side)> {
  spec first = timesheet.first_counted(inputs.rules, period)
  spec last = timesheet.last_counted(inputs.rules, period)
  claim every name: Text {
    result.has(name)
      == (not inputs.rates.has(name) and any shift in inputs.shifts {
        shift.person == name
          and (minutes_in(shift, inputs.rules.calendar, first, period.first - 1) > 0
            or minutes_in(shift, inputs.rules.calendar, period.last + 1, last) > 0)
      })
  }

  earlier = earlier_days(inputs.rules, period)
  later = later_days(inputs.rules, period)
  var lines = Map<Text, (Int, Side)>()
  for shift in inputs.shifts {
    if not inputs.rates.has(shift.person)
        and counted_side(shift, inputs.rules.calendar, earlier, later) is some(side) {
      _ = lines.get_or_insert(shift.person, (shift.line, side))
    }
  }

  lines
}

// Work outside the period may need no rate, so a misspelled name would take it out of its person's
// overtime or average.
fn unknown_people(inputs: Inputs, period: Period) -> List<Text> {
  names_without_rates(inputs, period).map((name, (line, side)) => {
    "{name} has no rates, but has {side.name} work that counts toward this period's overtime, first on line {line}"
  })
}

// The year in which a workday ends. One that starts after midnight runs into the next date.
fn closing_year(calendar: Calendar, day: Day) -> Int {
  date_of(if calendar.day_starts > 0 { day + 1 } else { day }).year
}

fn years_without_holidays(inputs: Inputs, days: Period) -> List<Int> {
  spec last_date = if inputs.rules.calendar.day_starts == 0 { days.last } else { days.last + 1 }
  claim every year: Int {
    result.has(year)
      == ((any premium in inputs.rules.premiums { premium.on.has(:holiday) })
        and date_of(days.first).year <= year <= date_of(last_date).year
        and every day in inputs.holidays { date_of(day).year != year })
  }

  var missing = List<Int>()
  if not inputs.rules.has_holiday_premium() { return missing }
  covered = Set.of(inputs.holidays.map(day => date_of(day).year))
  first = date_of(days.first).year
  for year in first..closing_year(inputs.rules.calendar, days.last) + 1 {
    invariant every done: Int {
      missing.has(done) == (first <= done < year and not covered.has(done))
    }

    if not covered.has(year) { missing.push(year) }
  }

  missing
}

// Last year's holidays file would otherwise leave every holiday unpaid.
fn missing_holidays(inputs: Inputs, period: Period) -> List<Text> {
  days = timesheet.paid_or_averaged_days(inputs.rules, period)
  years_without_holidays(inputs, days).map(year => "the holidays file has no date in {year}")
}
