import zone
import ./invalid { Invalid }

fn parse_rows(rows: Str) -> List<Shift> {
  var names = Names.new()
  calendar = Calendar { zone: zone.Zone.new_utc(), day_starts: 0 }
  parse("person,department,start,end\n{rows}", calendar, edit names)
}

test "a shift may cross midnight" {
  expect parse_rows("Ann,Bar,1970-01-01 22:00,1970-01-02 06:00")
    == [Shift { line: 2, person: "Ann", department: "Bar", start: 22 * 60, end: 30 * 60 }]
}

test "every bad shift is reported" {
  rows = """
    Ann,Bar,2027-01-04 22:00,2027-01-04 06:00
    Ann,Bar,2027-01-04 22:00,2027-01-04 22:00
    Ann,Bar,2027-01-04 22:00,
    Ann,Bar,10pm,2027-01-05 06:00
    """
  expect parse_rows(rows) fails Invalid {
    problems: [
      "line 2: the shift has to end after it starts",
      "line 3: the shift has to end after it starts",
      "line 4: end is blank",
      `line 5: start "10pm" isn't a date and time such as 2027-01-04 22:30`,
    ],
  }
}
