// The terms in which a payroll's claims are stated. None of this runs.
part of payroll

pub spec fn selected_minutes(selection: Selection, people: [Person]) -> Int {
  people.sum(person => selection.in_priced(person.name, person.priced))
}

pub spec fn Inputs.shifts_of(self, name: Str) -> [Shift] {
  @shifts.filter(shift => shift.person == name)
}

// Whether `priced` is the stretches that are in the period, each at its own rate and terms.
spec fn is_priced(
  inputs: Inputs,
  period: Period,
  name: Str,
  stretches: [Stretch],
  weekly: Averages,
  priced: [(Stretch, Terms)],
) -> Bool {
  identical(
    priced.map(((stretch, _)) => stretch),
    stretches.filter(stretch => period.has(stretch.day)),
  )
    and every (stretch, terms) in priced {
      inputs.rates.is_rate_for(name, stretch.shift.department, stretch.day, terms.base)
        and is_price_of(
          stretch,
          average_on(stretch.day, inputs.rules, weekly),
          inputs.rules.stacks,
          terms,
        )
    }
}

pub spec fn Person.is_right(self, inputs: Inputs, period: Period) -> Bool {
  opaque
  @timesheet.is_right(inputs.shifts_of(@name), inputs.rules, inputs.holidays, period)
    and @is_complete == (@timesheet.held.size == 0)
    and averages.are_averages_of(
      @name, @timesheet.stretches, inputs.rules, inputs.rates, period, @averages,
    )
    and is_priced(inputs, period, @name, @timesheet.stretches, @averages, @priced)
}

// The minutes that a person worked in the period, in one department or all, in shifts that overlap
// no other.
pub spec fn Inputs.minutes_due(self, period: Period, name: Str, department: Text?) -> Int {
  opaque
  timesheet.payable_minutes(@shifts_of(name), @rules.calendar, Scope { days: period, department })
}

pub spec fn is_incomplete(people: [Person], name: Str) -> Bool {
  any person in people { person.name == name and not person.is_complete }
}

// Whether one of a person's shifts overlaps another, and has time on a day that counts toward the
// period.
pub spec fn Inputs.has_overlap(self, period: Period, name: Str) -> Bool {
  opaque
  own = @shifts_of(name)
  first = timesheet.first_counted(@rules, period)
  last = timesheet.last_counted(@rules, period)
  any shift in own {
    is_overlapping(own, shift) and timesheet.minutes_in(shift, @rules.calendar, first, last) > 0
  }
}

// Whether the person has paid time or a held shift in this department.
pub spec fn Person.is_in(self, department: Str) -> Bool {
  (any held in @timesheet.held { held.shift.department == department })
    or any (stretch, _) in @priced { stretch.shift.department == department }
}

// The same, with their time on the other days that count toward the period.
pub spec fn Person.has_counted_time_in(self, department: Str) -> Bool {
  (any held in @timesheet.held { held.shift.department == department })
    or any stretch in @timesheet.stretches { stretch.shift.department == department }
}

spec fn Person.is_only_in(self, department: Str) -> Bool {
  (every held in @timesheet.held { held.shift.department == department })
    and every (stretch, _) in @priced { stretch.shift.department == department }
}

// Whether this is `whole`, with just their paid time and held shifts in one department, and the
// averages of just the workweeks in which that time has overtime.
pub spec fn Person.is_part_of(self, whole: Person, department: Str, week_starts: Weekday) -> Bool {
  @name == whole.name
    and @is_complete == whole.is_complete
    and identical(
      @priced,
      whole.priced.filter(((stretch, _)) => stretch.shift.department == department),
    )
    and identical(
      @timesheet.held,
      whole.timesheet.held.filter(held => held.shift.department == department),
    )
    and every week: Int {
      @averages.get(week)
        == if @has_overtime_in(week, week_starts) { whole.averages.get(week) } else { none }
    }
}

// Whether `parts` has just the people who are in the department, each with just their part in it.
pub spec fn are_parts_of(
  parts: [Person],
  people: [Person],
  department: Str,
  week_starts: Weekday,
) -> Bool {
  own = people.filter(person => person.is_in(department))
  parts.size == own.size
    and every at, person in parts { person.is_part_of(own[at], department, week_starts) }
}

spec fn Person.has_overtime_in(self, week: Int, week_starts: Weekday) -> Bool {
  any (stretch, terms) in @priced {
    terms.overtime is not none and week_of(stretch.day, week_starts) == week
  }
}

// Whether the person's time on `day` is in the average for some of their overtime in the period.
spec fn Inputs.is_averaged(self, period: Period, name: Str, day: Day) -> Bool {
  opaque
  any built: Timesheet {
    built.is_right(@shifts_of(name), @rules, @holidays, period)
      and averages.needs_average(
        built.stretches,
        @rules,
        period,
        week_of(day, @rules.thresholds.week_starts),
      )
  }
}

// Whether some time that has to be paid or averaged has no rate.
spec fn Inputs.lacks_rate(self, period: Period) -> Bool {
  opaque
  any shift in @shifts {
    not is_overlapping(@shifts_of(shift.person), shift) and any day: Day {
      (period.has(day) or @is_averaged(period, shift.person, day))
        and timesheet.minutes_in(shift, @rules.calendar, day, day) > 0
        and @rates.is_rate_for(shift.person, shift.department, day, none)
    }
  }
}
