// Reads the CSV files that an office manager keeps, and reports all of their bad rows at once.
import csv
import time
import unicode
import ./calendar { Day }
import ./invalid { Invalid }
import ./names { Name, Names, shows_nothing }

pub data BadRow { reason: Text }

// The current row of a file.
pub type Row { reader: read csv.Reader }

pub fn Row.line(self) -> Int { @reader.line }

// A blank cell is none, and so is a column that the file leaves out.
pub fn Row.optional(self, column: Str) -> Str? {
  cell = unicode.trim(try @reader.get(column))
  if cell.is_empty() { none } else { cell }
}

pub fn Row.required(self, column: Str) -> Str { @optional(column) else fail blank_cell(column) }

// A person or a department is also blank if it shows nothing.
fn Row.name(self, column: Str) -> Name? {
  cell = try @optional(column)
  if shows_nothing(cell) { return none }
  Name.of(cell) else fail bad_cell(column, cell, "has no letter or digit")
}

pub fn Row.person(self, edit names: Names) -> Name {
  names.person(@name("person") else fail blank_cell("person"))
}

pub fn Row.optional_department(self, edit names: Names) -> Name? {
  name = try @name("department")
  names.department(name) else fail bad_cell("department", name, "isn't listed in the rules")
}

pub fn Row.department(self, edit names: Names) -> Name {
  @optional_department(edit names) else fail blank_cell("department")
}

fn blank_cell(column: Str) -> BadRow { BadRow { reason: "{column} is blank" } }

pub fn bad_cell(column: Str, cell: Str, reason: Str) -> BadRow {
  BadRow { reason: "{column} \"{cell}\" {reason}" }
}

pub fn read_day(column: Str, cell: Str) -> Day {
  date = time.Date.parse(cell) else fail bad_cell(column, cell, "isn't a date such as 2027-01-04")
  date.day_number()
}

// An unknown column is refused, since ignoring one such as "break" would give the wrong pay.
fn header_problems(names: [Text], required: [Str], optional: [Str]) -> List<Text> {
  var problems = List<Text>()
  for column in required {
    if not names.any(name => name == column) { problems.push("there's no \"{column}\" column") }
  }

  for name in names {
    if name == "note" or required.has(name) or optional.has(name) { continue }
    problems.push("unknown column \"{name}\"")
  }

  problems
}

// Two stray quote marks, such as ditto marks, make one cell of all that's between them. That's
// valid CSV, but the cells then hold a line break, and the commas of the row that was lost.
fn joins_rows(cells: [Text]) -> Bool {
  cells.any(cell => cell.has('\n')) and cells.sum(cell => cell.count(",")) >= cells.size - 1
}

const joined_rows =
  "a quote mark seems to have joined two rows, so remove it or put the cell on one line"

// Every file may also have a "note" column, which is ignored.
pub fn each_row(text: Str, required: [Str], optional: [Str], handle: fn(Row) fails BadRow) {
  var problems = List<Text>()
  {
    var reader = csv.named_reader(text, ',')
    reader.rename_columns(name => name.trim().lower_ascii())
    problems = header_problems(reader.names, required, optional)
    if not problems.is_empty() { fail Invalid { problems } }

    while reader.next() {
      if reader.row.all(cell => cell.is_blank()) { continue }
      if joins_rows(reader.row) {
        problems.push("line {reader.line}: {joined_rows}")
        continue
      }

      handle(Row { reader }) catch bad { problems.push("line {reader.line}: {bad.reason}") }
    }
  } catch csv.ParseError(e) {
    problems.push("line {e.line}: {e.kind.message()}")
  }

  if not problems.is_empty() { fail Invalid { problems } }
}
