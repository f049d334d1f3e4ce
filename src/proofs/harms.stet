// Three harms that a payroll never does, each stated without the rule that prevents it.
part of payroll

// The harm, stated without the days that count: an overlap in the period that nobody is told of.
pub proof fn no_overlap_is_missed(
  inputs: Inputs,
  period: Period,
  one: Size,
  other: Size,
  instant: Int,
) {
  require one < inputs.shifts.size, other < inputs.shifts.size, one != other

  spec a = inputs.shifts[one]
  spec b = inputs.shifts[other]

  require a.person == b.person, a.start < b.end, b.start < a.end
  require a.start <= instant < a.end,
    inputs.rules.calendar.falls_in(instant, period.first, period.last)

  claim if work_out(inputs, period) returns payroll {
    is_incomplete(payroll.people, a.person) and every person in payroll.people {
      every (stretch, _) in person.priced { stretch.shift != a and stretch.shift != b }
    }
  }

  two_overlap(inputs, one, other)
  spec first = timesheet.first_counted(inputs.rules, period)
  spec last = timesheet.last_counted(inputs.rules, period)
  prove inputs.rules.calendar.falls_in(range_list(a.start, a.end)[instant - a.start], first, last)
  prove timesheet.minutes_in(a, inputs.rules.calendar, first, last) > 0
  if work_out(inputs, period) returns payroll {
    prove every person in payroll.people {
      every (stretch, _) in person.priced { stretch.shift != a and stretch.shift != b }
    } by {
      overlaps_are_unpaid(inputs, period, person)
    }
  }
}

// The harm, stated without the days that count: an average that misses some of my workweek because
// of where the period was cut, or that has a held minute or another week's.
pub proof fn average_has_whole_week(inputs: Inputs, period: Period, person: Person, week: Period) {
  require person.is_right(inputs, period), week.last == week.first + 6

  claim if person.averages.get(week.first) is some(average) {
    average.minutes == inputs.minutes_due(week, person.name, none)
  }

  if not person.averages.has(week.first) { return }
  spec rules = inputs.rules
  spec stretches = person.timesheet.stretches
  spec scope = Scope { days: week, department: none }
  prove averages.needs_average(stretches, rules, period, week.first)
  prove timesheet.first_counted(rules, period) <= week.first
    and week.last <= timesheet.last_counted(rules, period)
  prove timesheet.count_stretches(stretches, scope) == inputs.minutes_due(week, person.name, none)

  prove averages.in_week(stretches, rules, week.first).sum(stretch => stretch.minutes)
    == timesheet.count_stretches(stretches, scope)
}

// The harm, stated from the shifts: a department's head signs off hours that aren't those worked
// there, or takes them for complete while someone's overlap elsewhere could still change them.
pub proof fn department_is_not_misled(
  inputs: Inputs,
  period: Period,
  department: Text,
  name: Text,
) {
  claim if work_out(inputs, period) returns whole
      and whole.narrowed_to(department, inputs.rules.thresholds.week_starts) returns shown {
    Selection { person: name }.in_lines(shown.lines) == inputs.minutes_due(period, name, department)
      and if shown.people.any(person => person.name == name) {
        is_incomplete(shown.people, name) == inputs.has_overlap(period, name)
      }
  }

  if work_out(inputs, period) returns whole {
    prove every person in whole.people {
      person.is_complete == not inputs.has_overlap(period, person.name)
    } by {
      complete_unless_overlapping(inputs, period, person)
    }
  }
}
