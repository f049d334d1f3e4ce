// Picks the people and the departments that are marked incomplete.
import ./payroll { Payroll, is_incomplete }

pub fn incomplete_people(payroll: Payroll) -> Set<Text> {
  claim every name: Text { result.has(name) == is_incomplete(payroll.people, name) }

  Set.of(payroll.people.filter_map(person => if person.is_complete { none } else { person.name }))
}

// Mending a held shift can move overtime to any department in which its person is `paid`. It can
// also change what a department drove, which goes by their work on every day that's `counted`.
pub type Work = paid | counted

// The departments in which an incomplete person has a held shift or this kind of work.
pub fn incomplete_departments(payroll: Payroll, work: Work) -> Set<Text> {
  claim every department: Text {
    result.has(department) == any person in payroll.people {
      not person.is_complete and match work {
        :paid => person.is_in(department)
        :counted => person.has_counted_time_in(department)
      }
    }
  }

  var departments = Set<Text>()
  for person in payroll.people {
    if person.is_complete { continue }
    departments.extend(person.timesheet.held.map(held => held.shift.department))
    departments.extend(match work {
      :paid => person.priced.map(((stretch, _)) => stretch.shift.department)
      :counted => person.timesheet.stretches.map(stretch => stretch.shift.department)
    })
  }

  departments
}
