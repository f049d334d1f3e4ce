// The steps between the timesheets and the pay lines.
part of payroll

proof fn priced_minutes(inputs: Inputs, period: Period, person: Person, department: Text?) {
  require person.is_right(inputs, period)

  spec selection = Selection { person: person.name, department }
  claim selection.in_priced(person.name, person.priced)
    == inputs.minutes_due(period, person.name, department)

  spec scope = Scope { days: period, department }
  spec stretches = person.timesheet.stretches
  prove timesheet.count_stretches(stretches, scope)
    == inputs.minutes_due(period, person.name, department)
  filter_sum(
    stretches,
    stretch => period.has(stretch.day),
    stretch => if scope.has_department(stretch.shift.department) { stretch.minutes } else { 0 },
  )
  prove selection.in_priced(person.name, person.priced)
    == person.priced
      .map(((stretch, _)) => stretch)
      .sum(stretch => if scope.has_department(stretch.shift.department) {
        stretch.minutes
      } else {
        0
      })
}

spec fn Selection.in_kinds(self, person: Str, kinds: [MapEntry<(Text, Terms), Size>]) -> Int {
  kinds.sum(kind => if @has(person, kind.key.0, kind.key.1) { kind.value } else { 0 })
}
