import ./marks
import ./pricing { Uplift }
import ./samples { day_shifts, january }
import ./wording

fn first_week(rows: Str) -> Payroll {
  work_out(samples.inputs(rows, samples.rules()), january(4, 10))
}

fn describe(payroll: Payroll) -> List<Text> {
  payroll.lines.map(line => {
    "{line.person} {line.department} {line.terms.category().name} {line.minutes}m {line.pay}"
  })
}

test "overtime multiplies the rate of the department where it's worked" {
  payroll = first_week(day_shifts("Ann,Shop", [4]) + day_shifts("ann,Bar", [4], "17:00", "19:00"))
  expect describe(payroll) == ["Ann Bar overtime 120m 90.00", "Ann Shop regular 480m 160.00"]
  expect payroll.lines[0].overtime_extra == 30
  expect payroll.is_complete()
}

test "a night shift gets its premium, and a raise from the workday that it's dated" {
  expect describe(first_week("Ann,Shop,2027-01-07 21:00,2027-01-08 01:00"))
    == ["Ann Shop regular 60m 20.00", "Ann Shop premium 120m 44.00", "Ann Shop premium 60m 26.00"]
}

test "overtime that loses to a premium is still overtime, and costs nothing extra" {
  var rules = samples.rules()
  rules.stacks = []
  rules.premiums[0].uplift.multiplier = 2
  inputs = samples.inputs(day_shifts("Ann,Shop", [4], "14:00", "23:00"), rules)
  payroll = work_out(inputs, january(4, 10))
  expect describe(payroll) == ["Ann Shop regular 480m 160.00", "Ann Shop overtime 60m 44.00"]
  expect payroll.lines[1].overtime_extra == 0
}

test "pay is rounded once, however many shifts there are" {
  expect describe(first_week(day_shifts("Bo,Shop", [4, 5, 6, 7], "09:00", "09:30")))
    == ["Bo Shop regular 120m 30.02"]
}

test "a premium that isn't paid doesn't split a pay line" {
  var rules = samples.rules()
  rules.stacks = []
  inputs = samples.inputs(day_shifts("Bo,Shop", [4], "13:00", "23:00"), rules)
  payroll = work_out(inputs, january(4, 10))
  expect describe(payroll) == ["Bo Shop regular 480m 120.08", "Bo Shop overtime 120m 45.03"]

  // Otherwise one hour would have been paid 15.01, and the other 17.01.
  expect payroll.lines[1].overtime_extra == 13.01
}

test "an overtime tier that isn't paid doesn't split a pay line" {
  var rules = samples.rules()
  rules.stacks = []
  rules.premiums[0].uplift = Uplift { name: "night", multiplier: 2.5 }
  inputs = samples.inputs("Bo,Shop,2027-01-04 11:00,2027-01-05 00:00", rules)
  expect describe(work_out(inputs, january(4, 10)))
    == ["Bo Shop regular 480m 120.08", "Bo Shop overtime 180m 67.55", "Bo Shop overtime 120m 75.05"]
}

test "weeks with different averages share a pay line unless Paid as shows them" {
  var rules = samples.averaged_rules()
  rules.premiums.push(rules.premiums[0])
  rules.premiums[1].uplift.name = "late"
  rules.stacks = [["overtime", "night", "late"]]
  rows = day_shifts("Bo,Shop", [4, 11], "14:00", "23:00") + day_shifts("Bo,Shop", [12])
  expect overtime_lines(rows, rules) == [
    "60m overtime x1.5 of 15.2453 & night +2 & late +2",
    "60m overtime x1.5 of 15.4544 & night +2 & late +2",
  ]

  rules.thresholds.daily[0].multiplier = 1
  expect overtime_lines(rows, rules) == ["120m overtime & night +2 & late +2"]

  rules.thresholds.daily[0].multiplier = 1.1
  rules.stacks = []
  expect overtime_lines(rows, rules) == ["120m night +2"]
}

fn overtime_lines(rows: Str, rules: Rules) -> List<Text> {
  work_out(samples.inputs(rows, rules), january(4, 17)).lines
    .filter(line => line.terms.overtime is not none)
    .map(line => "{line.minutes}m {wording.paid_as(line.terms.paid)}")
}

test "an overlap makes only that person incomplete, and two people may work at once" {
  payroll = first_week(day_shifts("Bo,Shop", [4, 4]) + day_shifts("Ann,Shop", [4]))
  expect payroll.people.map(person => (person.name, person.is_complete))
    == [("Ann", true), ("Bo", false)]
  expect describe(payroll) == ["Ann Shop regular 480m 160.00"]
  expect not payroll.is_complete()
}

test "work before the period counts toward its overtime, but isn't paid again" {
  inputs = samples.inputs(day_shifts("Ann,Shop", [4, 5, 6, 7, 8, 9]), samples.rules())
  expect describe(work_out(inputs, january(9, 15))) == ["Ann Shop overtime 480m 288.00"]
}

test "a shift in the period needs a rate" {
  expect first_week(day_shifts("Cy,Shop", [5, 4, 20], "09:00", "23:00")) fails Invalid {
    problems: [
      "line 2: Cy has no rate for this shift in Shop",
      "line 3: Cy has no rate for this shift in Shop",
    ],
  }
}

test "a department keeps the overtime that work elsewhere led up to" {
  rows = day_shifts("Ann,Shop", [4])
    + day_shifts("Ann,Bar", [4], "17:00", "19:00")
    + day_shifts("Bo,Shop", [4])
  bar = first_week(rows).narrowed_to("Bar", :monday)
  expect describe(bar) == ["Ann Bar overtime 120m 90.00"]
  expect bar.people.map(person => (person.name, person.priced.size)) == [("Ann", 1)]
}

test "a department has only its own held shifts, but its people stay incomplete" {
  rows = day_shifts("Ann,Shop", [4])
    + day_shifts("Ann,Bar", [5])
    + day_shifts("Ann,Yard", [5])
    + day_shifts("Bo,Spa", [5])
  (department, held_lines, marked) = each<(Str, List<Int>, Bool)>(
    ("Shop", [], true),
    ("Bar", [3], true),
    ("Yard", [4], true),
    ("Spa", [], false),
  )
  narrowed = first_week(rows).narrowed_to(department, :monday)
  expect narrowed.people.size == 1
  expect narrowed.people[0].timesheet.held.map(held => held.shift.line) == held_lines
  expect narrowed.is_complete() == not marked
  expect marks.incomplete_departments(narrowed, :paid).keys().join(" ")
    == if marked { department } else { "" }
}

test "a department has the whole average of each week in which it has overtime" {
  rows = day_shifts("Ann,Shop", [4, 12])
    + day_shifts("Ann,Bar", [4], "17:00", "19:00")
    + day_shifts("Ann,Bar", [11], "09:00", "10:00")
    + day_shifts("Ann,Shop", [12], "17:00", "18:00")
  whole = work_out(samples.inputs(rows, samples.averaged_rules()), january(4, 17))
  (department, week) = each(("Bar", 0), ("Shop", 1))
  expect whole.narrowed_to(department, :monday).people[0].averages.entry_list()
    == [whole.people[0].averages.entry_list()[week]]
}
