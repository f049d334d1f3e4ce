// The pay lines as CSV, for a spreadsheet or a payroll system.
import csv
import ./marks
import ./payroll { Payroll }
import ./pricing { Money }
import ./wording

// A held shift has a row with no minutes or pay, so that a person with nothing else still appears.
data Row {
  person: Text,
  department: Text,
  category: Text,
  overtime_rule: Text = "",
  paid_as: Text = "",
  minutes: Int? = none,
  hourly_rate: Text = "",
  pay: Money? = none,
  status: Text,
}

Row is csv.Csv

pub fn pay_lines(payroll: Payroll) -> Text {
  incomplete = marks.incomplete_people(payroll)
  var rows = payroll.lines.map(line => Row {
    person: line.person,
    department: line.department,
    category: line.terms.category().name,
    overtime_rule: line.terms.overtime?.name else "",
    paid_as: wording.paid_as(line.terms.paid),
    minutes: line.minutes,
    hourly_rate: wording.rate_text(line.terms.hourly),
    pay: line.pay,
    status: if incomplete.has(line.person) { "incomplete" } else { "complete" },
  })

  for person in payroll.people {
    for held in person.timesheet.held {
      department = held.shift.department
      rows.push(Row { person: person.name, department, category: "held", status: "incomplete" })
    }
  }

  // A name such as =A1 is marked, so that a spreadsheet won't run it.
  var writer = csv.Writer.for_people(',', List.filled(9, csv.ColumnFormat.general), :lf)
  writer.write_header<Row>()
  for row in rows {
    writer.write_record(row) catch _ { panic("a row fits its own header") }
  }

  writer.take_text()
}
