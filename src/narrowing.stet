// Narrows a payroll to one department. It's a part, since no other module can make a Payroll.
part of payroll

// An average is kept whole, or else dropped if none of its week's overtime is left.
fn Person.narrowed_to(self, department: Str, week_starts: Weekday) -> Person {
  claim result.is_part_of(self, department, week_starts) and result.is_only_in(department)

  priced = @priced.filter(((stretch, _)) => stretch.shift.department == department)
  overtime_weeks = Set.of(priced.filter_map(((stretch, terms)) => {
    if terms.overtime is none { none } else { week_of(stretch.day, week_starts) }
  }))

  Person {
    name: @name,
    is_complete: @is_complete,
    timesheet: Timesheet {
      stretches: @timesheet.stretches.filter(stretch => stretch.shift.department == department),
      held: @timesheet.held.filter(held => held.shift.department == department),
    },
    averages: @averages.filter((week, _) => overtime_weeks.has(week)),
    priced,
  }
}

// One department's part of the payroll. Nothing is priced again, since overtime, averages and
// overlaps go by a person's work in every department.
pub fn Payroll.narrowed_to(self, department: Str, week_starts: Weekday) -> Payroll {
  claim result.period == @period and result.department == department
  claim identical(result.lines, @lines.filter(line => line.department == department))
  claim are_parts_of(result.people, @people, department, week_starts)

  var people = List<Person>()
  for at, person in @people {
    invariant every selection: Selection {
      selected_minutes(selection, people)
        == if selection.allows(department) {
          selected_minutes(selection.within(department), @people[..at])
        } else {
          0
        }
    }

    narrowed = person.narrowed_to(department, week_starts)
    prove every selection: Selection {
      selection.in_priced(narrowed.name, narrowed.priced)
        == if selection.allows(department) {
          selection.within(department).in_priced(person.name, person.priced)
        } else {
          0
        }
    }

    prove person.is_in(department) == (narrowed.priced.size > 0 or narrowed.timesheet.held.size > 0)
    if narrowed.priced.is_empty() and narrowed.timesheet.held.is_empty() { continue }
    people.push(narrowed)
  }

  lines = @lines.filter(line => line.department == department)
  prove every selection: Selection {
    selection.in_lines(lines) == selected_minutes(selection, people)
  } by {
    narrowed_lines(selection, @lines, department)
  }

  Payroll { period: @period, department, people, lines }
}
