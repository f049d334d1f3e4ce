// The steps between the timesheets and the pay lines.
part of payroll

proof fn priced_minutes(inputs: Inputs, period: Period, person: Person, department: Text?) {
  require person.is_right(inputs, period)

  spec selection = Selection { person: person.name, department }
  claim selection.in_priced(person.name, person.priced)
    == inputs.minutes_due(period, person.name, department)

  spec scope = Scope { days: period, department }
  spec stretches = person.timesheet.stretches
  prove timesheet.count_stretches(stretches, scope)
    == inputs.minutes_due(period, person.name, department)
  filter_sum(
    stretches,
    stretch => period.has(stretch.day),
    stretch => if scope.has_department(stretch.shift.department) { stretch.minutes } else { 0 },
  )
  prove selection.in_priced(person.name, person.priced)
    == person.priced
      .map(((stretch, _)) => stretch)
      .sum(stretch => if scope.has_department(stretch.shift.department) {
        stretch.minutes
      } else {
        0
      })
}

proof fn held_if_overlapping(inputs: Inputs, period: Period, name: Str, built: Timesheet) {
  require built.is_right(inputs.shifts_of(name), inputs.rules, inputs.holidays, period)

  claim (built.held.size > 0) == inputs.has_overlap(period, name)
}

proof fn two_overlap(inputs: Inputs, one: Size, other: Size) {
  require one < inputs.shifts.size, other < inputs.shifts.size, one != other

  spec shift = inputs.shifts[one]

  require inputs.shifts[other].person == shift.person, overlap(shift, inputs.shifts[other])

  claim inputs.shifts_of(shift.person).has(shift)
    and is_overlapping(inputs.shifts_of(shift.person), shift)
}

proof fn overlaps_are_unpaid(inputs: Inputs, period: Period, person: Person) {
  require person.is_right(inputs, period)

  claim every (stretch, _) in person.priced {
    not is_overlapping(inputs.shifts_of(stretch.shift.person), stretch.shift)
  }

  prove every at, (stretch, _) in person.priced { person.timesheet.stretches.has(stretch) } by {
    prove identical(person.priced.map(((each, _)) => each)[at], stretch)
  }
}

proof fn rate_is_lacking(inputs: Inputs, period: Period, name: Str, built: Timesheet) {
  require built.is_right(inputs.shifts_of(name), inputs.rules, inputs.holidays, period)

  spec needed = averages.needing_rates(built.stretches, inputs.rules, period)
  claim if needed.any(stretch => is_unrated(name, stretch, inputs.rates)) {
    inputs.lacks_rate(period)
  }

  if needed.first_where(stretch => is_unrated(name, stretch, inputs.rates)) is some(stretch) {
    spec shift = stretch.shift
    prove inputs.rules.calendar.falls_in(
      range_list(shift.start, shift.end)[stretch.start - shift.start],
      stretch.day,
      stretch.day,
    )
    prove timesheet.minutes_in(shift, inputs.rules.calendar, stretch.day, stretch.day) > 0
    prove period.has(stretch.day) or inputs.is_averaged(period, name, stretch.day)
  }
}

proof fn priced_from_rated(
  inputs: Inputs,
  period: Period,
  name: Str,
  stretches: [Stretch],
  weekly: Averages,
  rated: [(Stretch, Rate)],
  priced: [(Stretch, Terms)],
) {
  require are_rated(
    name,
    averages.needing_rates(stretches, inputs.rules, period),
    inputs.rates,
    rated,
  )
  require identical(
    priced.map(((stretch, terms)) => (stretch, terms.base)),
    rated.filter(((stretch, _)) => period.has(stretch.day)),
  )
  require every (stretch, terms) in priced {
    is_price_of(stretch, average_on(stretch.day, inputs.rules, weekly), inputs.rules.stacks, terms)
  }

  claim is_priced(inputs, period, name, stretches, weekly, priced)

  base_rates.part_is_rated(
    name,
    stretches,
    inputs.rates,
    rated,
    stretch => averages.needs_rate(stretches, inputs.rules, period, stretch.day),
    stretch => period.has(stretch.day),
  )
}

proof fn complete_unless_overlapping(inputs: Inputs, period: Period, person: Person) {
  require person.is_right(inputs, period)

  claim person.is_complete == not inputs.has_overlap(period, person.name)

  held_if_overlapping(inputs, period, person.name, person.timesheet)
}

// Picking from one department's lines is picking from all of them, within that department.
proof fn narrowed_lines(selection: Selection, lines: [PayLine], department: Text) {
  claim selection.in_lines(lines.filter(line => line.department == department))
    == if selection.allows(department) { selection.within(department).in_lines(lines) } else { 0 }
}
