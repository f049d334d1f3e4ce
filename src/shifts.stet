// The shifts file.
import ./calendar { Calendar, Instant }
import ./names { Name, Names, key_of }
import ./sheet { Row }

// It includes the minute at `start`, and not the one at `end`.
pub data Shift { line: Int, person: Name, department: Name, start: Instant, end: Instant }
  where start < end

fn read_time(row: Row, column: Str, calendar: Calendar) -> Instant {
  cell = row.required(column)
  calendar.read_time(cell) catch problem { fail sheet.bad_cell(column, cell, problem.message) }
}

pub fn parse(text: Str, calendar: Calendar, edit names: Names) -> List<Shift> {
  var shifts = List<Shift>()
  sheet.each_row(text, ["person", "department", "start", "end"], [], row => {
    person = row.person(edit names)
    department = row.department(edit names)
    start = read_time(row, "start", calendar)
    end = read_time(row, "end", calendar)
    if end <= start {
      fail sheet.BadRow { reason: "the shift has to end after it starts" }
    }

    shifts.push(Shift { line: row.line(), person, department, start, end })
  })

  shifts
}

// The department's name as the shifts spell it, if any of them is in it.
pub fn find_department(shifts: [Shift], name: Str) -> Text? {
  key = key_of(name)
  shifts.first_where(shift => key_of(shift.department) == key)?.department
}
