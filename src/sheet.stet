// Reads the CSV files that an office manager keeps, and reports all of their bad rows at once.
import csv
import time
import unicode
import ./calendar { Day }

// What's wrong with an input file.
pub data Invalid { problems: List<Text> }

pub data BadRow { reason: Text }

// The current row of a file.
pub type Row { reader: read csv.Reader }

pub fn Row.line(self) -> Int { @reader.line }

// A blank cell is none, and so is a column that the file leaves out.
pub fn Row.optional(self, column: Str) -> Str? {
  cell = unicode.trim(try @reader.get(column))
  if cell.is_empty() { none } else { cell }
}

pub fn Row.required(self, column: Str) -> Str { @optional(column) else fail blank_cell(column) }

// A person or a department is also blank if it shows nothing.
pub fn Row.optional_name(self, column: Str) -> Name? {
  cell = try @optional(column)
  if not cell.chars.any(char => is_visible(char)) { return none }
  Name.of(cell) else fail bad_cell(column, cell, "has no letter or digit")
}

pub fn Row.required_name(self, column: Str) -> Name {
  @optional_name(column) else fail blank_cell(column)
}

fn blank_cell(column: Str) -> BadRow { BadRow { reason: "{column} is blank" } }

pub fn bad_cell(column: Str, cell: Str, reason: Str) -> BadRow {
  BadRow { reason: "{column} \"{cell}\" {reason}" }
}

pub fn read_day(column: Str, cell: Str) -> Day {
  date = time.Date.parse(cell) else fail bad_cell(column, cell, "isn't a date such as 2027-01-04")
  date.day_number()
}

// An unknown column is refused, since ignoring one such as "break" would give the wrong pay.
fn header_problems(names: [Text], required: [Str], optional: [Str]) -> List<Text> {
  var problems = List<Text>()
  for column in required {
    if not names.any(name => name == column) { problems.push("there's no \"{column}\" column") }
  }

  for name in names {
    if name == "note" or required.has(name) or optional.has(name) { continue }
    problems.push("unknown column \"{name}\"")
  }

  problems
}

// Two stray quote marks, such as ditto marks, make one cell of all that's between them. That's
// valid CSV, but the cells then hold a line break, and the commas of the row that was lost.
fn joins_rows(cells: [Text]) -> Bool {
  cells.any(cell => cell.has('\n')) and cells.sum(cell => cell.count(",")) >= cells.size - 1
}

const joined_rows =
  "a quote mark seems to have joined two rows, so remove it or put the cell on one line"

// Every file may also have a "note" column, which is ignored.
pub fn each_row(text: Str, required: [Str], optional: [Str], handle: fn(Row) fails BadRow) {
  var problems = List<Text>()
  {
    var reader = csv.named_reader(text, ',')
    reader.rename_columns(name => name.trim().lower_ascii())
    problems = header_problems(reader.names, required, optional)
    if not problems.is_empty() { fail Invalid { problems } }

    while reader.next() {
      if reader.row.all(cell => cell.is_blank()) { continue }
      if joins_rows(reader.row) {
        problems.push("line {reader.line}: {joined_rows}")
        continue
      }

      handle(Row { reader }) catch bad { problems.push("line {reader.line}: {bad.reason}") }
    }
  } catch csv.ParseError(e) {
    problems.push("line {e.line}: {e.kind.message()}")
  }

  if not problems.is_empty() { fail Invalid { problems } }
}

fn is_visible(char: Char) -> Bool {
  not char.is_space() and not unicode.is_default_ignorable(char)
}

// Unicode calls some marks letters, such as the quote mark U+02BA, but puts them in no script.
fn is_letter_or_digit(char: Char) -> Bool {
  match unicode.category(char) {
    :modifier_letter => unicode.script(char) is not :common
    :decimal_number | :letter_number | :other_number => true
    else => unicode.is_letter(char)
  }
}

// A person or a department. A ditto mark or a dash isn't one.
pub type Name = Text where it.chars.any(char => is_visible(char) and is_letter_or_digit(char))

// Each name's first spelling, by its key.
type Spellings = Map<Text, Name>

// Gives each person or department one spelling, the first that was seen, so that "ann  lee" can't
// escape the overtime and the overlaps of "Ann Lee".
pub type Names {
  people: Spellings,
  departments: Spellings,          // A department isn't the person whose name it has.
  listed_departments: Set<Text>?,  // These are keys, so the list has no say in the spelling.
}

// Without a list of departments, any is allowed.
pub fn Names.new(departments: [Text]? = none) -> Names {
  Names {
    people: Map(),
    departments: Map(),
    listed_departments: departments.map(listed => Set.of(listed.map(name => key_of(name)))),
  }
}

fn single_spaced(name: Str) -> Text { unicode.words(name).join(" ") }

// Two names are the same if their keys are, and a name that shows nothing has an empty key.
pub fn key_of(name: Str) -> Text {
  visible = unicode.split_where(name, char => unicode.is_default_ignorable(char)).join("")
  unicode.name_key(single_spaced(visible))
}

fn first_spelling(edit spellings: Spellings, name: Name) -> Name {
  spaced = Name.of(single_spaced(name)) else panic("spacing keeps every letter and digit")
  spellings.get_or_insert(key_of(name), spaced)
}

pub fn Names.person(edit self, name: Name) -> Name { first_spelling(edit @people, name) }

// It's refused if there's a list that doesn't have it.
pub fn Names.department(edit self, name: Name) -> Name {
  if @listed_departments is some(listed) and not listed.has(key_of(name)) {
    fail bad_cell("department", name, "isn't listed in the rules")
  }

  first_spelling(edit @departments, name)
}
