import ./payroll
import ./samples { day_shifts, january }

test "the same lines are added up by person and by department" {
  rows = day_shifts("Ann,Shop", [4])
    + day_shifts("Ann,Bar", [4], "17:00", "19:00")
    + day_shifts("Bo,Bar", [4], "21:00", "23:00")
  lines = payroll.work_out(samples.inputs(rows, samples.rules()), january(4, 10)).lines

  expect grouped(lines, :person).entry_list().map(entry => (entry.key, entry.value)) == [
    ("Ann", Totals { regular: 480, overtime: 120, pay: 250 }),
    ("Bo", Totals { regular: 60, premium: 60, pay: 32.02 }),
  ]
  expect grouped(lines, :department).entry_list().map(entry => (entry.key, entry.value)) == [
    ("Bar", Totals { regular: 60, overtime: 120, premium: 60, pay: 122.02 }),
    ("Shop", Totals { regular: 480, pay: 160 }),
  ]
  expect overall(lines) == Totals { regular: 540, overtime: 120, premium: 60, pay: 282.02 }
}
