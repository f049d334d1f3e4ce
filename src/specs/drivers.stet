// The terms in which the claims about who drove the overtime are stated. None of this runs.
part of drivers

const any_overtime = Selection { only_overtime: true }

spec fn all_driven(drivers: Map<Text, Driver>) -> Int {
  drivers.values().sum(driver => driver.driven)
}

spec fn all_worked(drivers: Map<Text, Driver>) -> Int {
  drivers.values().sum(driver => driver.daily + driver.weekly + driver.consecutive)
}

spec fn minutes_under(rule: Rule, lines: [PayLine], department: Str) -> Int {
  lines.sum(line => if line.department == department and line.terms.overtime == rule {
    line.minutes
  } else {
    0
  })
}

// Whether `driver` has the overtime that was worked in this department, and what it cost.
spec fn is_charged_to(department: Str, lines: [PayLine], driver: Driver) -> Bool {
  driver.daily == minutes_under(:daily, lines, department)
    and driver.weekly == minutes_under(:weekly, lines, department)
    and driver.consecutive == minutes_under(:consecutive, lines, department)
    and driver.extra_cost.units
      == lines.sum(line => if line.department == department and line.terms.overtime is not none {
        line.overtime_extra.units
      } else {
        0
      })
}

// Whether `after` is `before` with these minutes added under "Drove", and nothing else changed.
spec fn has_shared(before: Map<Text, Driver>, after: Map<Text, Driver>, minutes: Int) -> Bool {
  all_driven(after) == all_driven(before) + minutes
    and all_worked(after) == all_worked(before)
    and every department: Text {
      Driver { ..(after.get(department) else Driver {}), driven: 0 }
        == Driver { ..(before.get(department) else Driver {}), driven: 0 }
    }
}
