// The rules file's list of departments.
import server/scenarios { CommandResult }
import ../samples { day_shifts }
import ./helpers { Files, csv_header, first_week, refused, rules_with }

const two_departments: Str = `"departments": ["Bar", "Front desk"]`

test "a misspelled department in the shifts is refused" with scenarios {
  files = Files {
    rules: rules_with([two_departments]),
    rates: "person,department,rate\nAnn Lee,,20\nAnn Lee,Front desk,30\n",
    shifts: day_shifts("Ann Lee,Frontdesk", [4], "08:00", "16:00"),
  }

  expect files.run("{first_week} --format csv")
    == refused("overtime: shifts.csv: line 2: department \"Frontdesk\" isn't listed in the rules\n")
}

test "a misspelled department in the rates is refused" with scenarios {
  files = Files {
    rules: rules_with([two_departments]),
    rates: "person,department,rate\nAnn Lee,,20\nAnn Lee,Frnot desk,30\n",
    shifts: day_shifts("Ann Lee,Front desk", [4], "08:00", "16:00"),
  }

  expect files.run("{first_week} --format csv")
    == refused("overtime: rates.csv: line 3: department \"Frnot desk\" isn't listed in the rules\n")
}

test "the list of departments doesn't change how they're spelled" with scenarios {
  rows = day_shifts("Ann Lee,Front desk", [4], "08:00", "16:00")
    + day_shifts("Ann Lee,Bar", [5], "08:00", "12:00")
  lines = """
    Ann Lee,Bar,regular,,,240,20.00,80.00,complete
    Ann Lee,Front desk,regular,,,480,30.00,240.00,complete

    """
  files = Files {
    rules: rules_with([`"departments": ["BAR", "front  desk", "Spa"]`]),
    rates: "person,department,rate\nAnn Lee,,20\nAnn Lee,Front desk,30\n",
    shifts: rows,
  }

  expect files.run("{first_week} --format csv") == CommandResult { stdout: csv_header + lines }
}

// Spellings with the same `place` are one department.
table Spelling | written: Str         | place: Int {
  bar          | "Bar"                | 0
  bar_upper    | "BAR"                | 0
  desk         | "Front desk"         | 1
  desk_spaced  | "front \u{a0}desk"   | 1
  desk_hidden  | "Front\u{200e} desk" | 1
  desk_joined  | "Frontdesk"          | 2
  like_person  | "ANN LEE"            | 3
}

// The period is the 6th to the 10th, so some of these days are paid, some count and some do
// neither.
type DayOfJanuary = Int where 1 <= it <= 12
type Listed = List<Spelling> where 1 <= it.size <= 6
type Worked = List<(Spelling, DayOfJanuary)> where it.size <= 4

// Returns what's said of a row with this department, which is nothing if it's listed.
fn unlisted(file: Str, line: Int, spelling: Spelling, listed: [Spelling]) -> Text {
  if listed.any(each => each.place == spelling.place) { return "" }

  // Standard error escapes a mark that could reorder its line.
  shown = spelling.written.replace("\u{200e}", `\xe2\x80\x8e`)
  "overtime: {file}: line {line}: department \"{shown}\" isn't listed in the rules\n"
}

test "a list refuses just the rows of other departments, or else changes nothing" (
  listed: Listed,
  rated: Spelling,
  worked: Worked,
) with scenarios {
  set_time_limit(120s)
  rates_csv = "person,department,from,rate\nAnn Lee,,,20\nAnn Lee,{rated.written},{each("", "2030-01-01")},30\n"
  rows = worked.map(((spelling, day)) => day_shifts("Ann Lee,{spelling.written}", [day])).join("")

  // The rates are read first, and a refusal there ends the run.
  var problems = unlisted("rates.csv", 3, rated, listed)
  if problems.is_empty() {
    for at, (spelling, _) in worked {
      problems.add(unlisted("shifts.csv", at + 2, spelling, listed))
    }
  }

  names = listed.map(spelling => "\"{spelling.written}\"").join(", ")
  with_list = samples.rules_json.replace(`"stacks"`, "\"departments\": [{names}], \"stacks\"")
  options = "--from 2027-01-06 --to 2027-01-10 --format detail"
  var files = Files { rules: samples.rules_json, rates: rates_csv, shifts: rows }
  without_list = files.run(options)
  expect without_list.exit_code <= 1

  files.rules = with_list
  expect files.run(options) == if problems.is_empty() { without_list } else { refused(problems) }
}
