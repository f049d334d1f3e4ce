// The steps between the timesheets and the pay lines.
part of payroll

proof fn priced_minutes(inputs: Inputs, period: Period, person: Person, department: Text?) {
  require person.is_right(inputs, period)

  spec selection = Selection { person: person.name, department }
  claim selection.in_priced(person.name, person.priced)
    == inputs.minutes_due(period, person.name, department)

  spec scope = Scope { days: period, department }
  spec stretches = person.timesheet.stretches
  prove timesheet.count_stretches(stretches, scope)
    == inputs.minutes_due(period, person.name, department)
  filter_sum(
    stretches,
    stretch => period.has(stretch.day),
    stretch => if scope.has_department(stretch.shift.department) { stretch.minutes } else { 0 },
  )
  prove selection.in_priced(person.name, person.priced)
    == person.priced
      .map(((stretch, _)) => stretch)
      .sum(stretch => if scope.has_department(stretch.shift.department) {
        stretch.minutes
      } else {
        0
      })
}

proof fn held_if_overlapping(inputs: Inputs, period: Period, name: Str, built: Timesheet) {
  require built.is_right(inputs.shifts_of(name), inputs.rules, inputs.holidays, period)

  claim (built.held.size > 0) == inputs.has_overlap(period, name)
}

proof fn two_overlap(inputs: Inputs, one: Size, other: Size) {
  require one < inputs.shifts.size, other < inputs.shifts.size, one != other

  spec shift = inputs.shifts[one]

  require inputs.shifts[other].person == shift.person, overlap(shift, inputs.shifts[other])

  claim inputs.shifts_of(shift.person).has(shift)
    and is_overlapping(inputs.shifts_of(shift.person), shift)
}

proof fn overlaps_are_unpaid(inputs: Inputs, period: Period, person: Person) {
  require person.is_right(inputs, period)

  claim every (stretch, _) in person.priced {
    not is_overlapping(inputs.shifts_of(stretch.shift.person), stretch.shift)
  }

  prove every at, (stretch, _) in person.priced { person.timesheet.stretches.has(stretch) } by {
    prove identical(person.priced.map(((each, _)) => each)[at], stretch)
  }
}

proof fn rate_is_lacking(inputs: Inputs, period: Period, name: Str, built: Timesheet) {
  require built.is_right(inputs.shifts_of(name), inputs.rules, inputs.holidays, period)

  claim if built.stretches.any(stretch => is_refused(inputs, period, name, built, stretch)) {
    inputs.lacks_rate(period)
  }

  if built.stretches.first_where(stretch => is_refused(inputs, period, name, built, stretch))
      is some(stretch) {
    spec shift = stretch.shift
    prove inputs.rules.calendar.falls_in(
      range_list(shift.start, shift.end)[stretch.start - shift.start],
      stretch.day,
      stretch.day,
    )
    prove timesheet.minutes_in(shift, inputs.rules.calendar, stretch.day, stretch.day) > 0
    prove period.has(stretch.day) or inputs.is_averaged(period, name, stretch.day)
  }
}

spec fn has_no_rate(inputs: Inputs, period: Period, name: Str, stretch: Stretch) -> Bool {
  period.has(stretch.day)
    and inputs.rates.is_rate_for(name, stretch.shift.department, stretch.day, none)
}

spec fn is_refused(
  inputs: Inputs,
  period: Period,
  name: Str,
  built: Timesheet,
  stretch: Stretch,
) -> Bool {
  has_no_rate(inputs, period, name, stretch)
    or averages.spoils_average(name, built.stretches, inputs.rules, inputs.rates, period, stretch)
}

proof fn complete_unless_overlapping(inputs: Inputs, period: Period, person: Person) {
  require person.is_right(inputs, period)

  claim person.is_complete == not inputs.has_overlap(period, person.name)

  held_if_overlapping(inputs, period, person.name, person.timesheet)
}

// Picking from one department's lines is picking from all of them, within that department.
proof fn narrowed_lines(selection: Selection, lines: [PayLine], department: Text) {
  claim selection.in_lines(lines.filter(line => line.department == department))
    == if selection.allows(department) { selection.within(department).in_lines(lines) } else { 0 }
}
