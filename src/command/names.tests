// Names of people and departments: which are the same, how they're shown, and which are refused.
import server/scenarios { CommandResult }
import ../samples { day_shifts }
import ./helpers { Files, csv_header, first_week, refused, rules_with, sample_files }

test "a name is the same however each file spells it" with scenarios {
  rows = day_shifts("ANN,bar", [4]) + day_shifts("ann,BAR", [4], "17:00", "18:00")
  lines = """
    Ann,Bar,regular,,,480,30.00,240.00,complete
    Ann,Bar,overtime,daily,overtime x1.5,60,45.00,45.00,complete

    """
  files = sample_files(rows)
  expect files.run("{first_week} --format csv") == CommandResult { stdout: csv_header + lines }
}

test "a department keeps its rate, whatever kind of space is in its name" with scenarios {
  gap = each("\u{202f}", "\u{2003}", "\u{3000}", " \u{200b}", " \u{feff} ", "\u{200e} ")
  files = Files {
    rules: samples.rules_json,
    rates: "person,department,rate\nAnn,,20\nAnn,Front desk,30\n",
    shifts: day_shifts("Ann,Front{gap}desk", [4]),
  }

  expect files.run("{first_week} --format csv").stdout.lines()[1]
    == "Ann,Front desk,regular,,,480,30.00,240.00,complete"
}

test "hiring Ed doesn't rename the department ED" with scenarios {
  rows = day_shifts("Ann,ED", [4], "08:00", "16:00") + day_shifts("Ed,101", [4], "08:00", "16:00")
  lines = """
    Ann,ED,regular,,,480,20.00,160.00,complete
    Ed,101,regular,,,480,18.00,144.00,complete

    """
  files = Files {
    rules: rules_with([]),
    rates: "person,department,from,rate\nAnn,,,20\nEd,,,18\n",
    shifts: rows,
  }

  expect files.run("{first_week} --format csv") == CommandResult { stdout: csv_header + lines }
}

test "a rate for the department ED doesn't rename Ed" with scenarios {
  rows = day_shifts("Ann,ED", [4], "08:00", "16:00") + day_shifts("Ed,ED", [5], "08:00", "12:00")
  expected = """
    Hours and overtime, 2027-01-04 to 2027-01-10, ED

    By person
           Regular  Overtime  Premium  All hours  Gross pay
    Ann       8:00      0:00     0:00       8:00     160.00
    Ed        4:00      0:00     0:00       4:00      72.00
    Total    12:00      0:00     0:00      12:00     232.00

    By department
           Regular  Overtime  Premium  All hours  Gross pay
    ED       12:00      0:00     0:00      12:00     232.00
    Total    12:00      0:00     0:00      12:00     232.00

    """
  files = Files {
    rules: rules_with([]),
    rates: "person,department,from,rate\nAnn,ED,,20\nEd,,,18\n",
    shifts: rows,
  }

  expect files.run("{first_week} --department ed") == CommandResult { stdout: expected }
}

// Any of these may be a person or a department. Those with the same `number` differ only in case.
table Namesake | written: Str | number: Int {
  al           | "Al"         | 0
  al_upper     | "AL"         | 0
  ed           | "Ed"         | 1
  ed_upper     | "ED"         | 1
  ed_lower     | "ed"         | 1
}

data Pairing { person: Namesake, department: Namesake, is_general: Bool }
type Pairings = List<Pairing> where 1 <= it.size <= 3

// With `is_coded`, people are called P0 and P1, and departments D0 and D1.
fn Namesake.cell(self, kind: Str, is_coded: Bool) -> Text {
  if is_coded { "{kind}{@number}" } else { @written }
}

// The first shift is before the period, the next has overtime, and the last is held.
fn run_with_namesakes(
  rated: [Pairing],
  worked: [Pairing],
  format: Str,
  is_narrowed: Bool,
  is_coded: Bool,
) -> CommandResult {
  var rates_csv = "person,department,rate\n", rows = ""
  for row in rated {
    department = if row.is_general { "" } else { row.department.cell("D", is_coded) }
    rates_csv.add("{row.person.cell("P", is_coded)},{department},20\n")
  }

  days: List<List<Int>> = [[4], [5], [6, 6]]
  for at, row in worked {
    who = "{row.person.cell("P", is_coded)},{row.department.cell("D", is_coded)}"
    rows.add(day_shifts(who, days[at], "08:00", "18:00"))
  }

  files = Files { rules: samples.rules_json, rates: rates_csv, shifts: rows }
  department = worked[worked.size - 1].department.cell("D", is_coded)
  only = if is_narrowed { " --department {department}" } else { "" }
  files.run("--from 2027-01-05 --to 2027-01-10 --format {format}{only}")
}

test "each person and each department is shown as first spelled, whatever the others are called" (
  rated: Pairings,
  worked: Pairings,
) with scenarios {
  set_time_limit(120s)
  (format, is_narrowed) = each(("detail", false), ("detail", true), ("csv", false))
  var expected = run_with_namesakes(rated, worked, format, is_narrowed, true)

  // Each code is replaced at its first row, which leaves none for a later spelling.
  for at, row in rated + worked {
    for (kind, name) in [("P", row.person), ("D", row.department)] {
      if kind == "D" and at < rated.size and row.is_general { continue }
      expected.stdout = expected.stdout.replace(name.cell(kind, true), name.written)
      expected.stderr = expected.stderr.replace(name.cell(kind, true), name.written)
    }
  }

  expect run_with_namesakes(rated, worked, format, is_narrowed, false) == expected
}

test "a raise isn't lost when its empty department holds an invisible character" with scenarios {
  files = Files {
    rules: rules_with([]),
    rates: "person,department,from,rate\nAnn,,,20\nAnn,\u{200b},2027-01-01,25\n",
    shifts: day_shifts("Ann,Kitchen", [4], "08:00", "16:00"),
  }

  expect files.run("{first_week} --format csv")
    == CommandResult { stdout: csv_header + "Ann,Kitchen,regular,,,480,25.00,200.00,complete\n" }
}

test "a shift whose department is an invisible character is refused as blank" with scenarios {
  files = sample_files(day_shifts("Ann,\u{200b}", [4], "08:00", "16:00"))
  expect files.run("{first_week} --format csv")
    == refused("overtime: shifts.csv: line 2: department is blank\n")
}

test "a ditto mark isn't taken for a department" with scenarios {
  rows =
    day_shifts("Ann,Kitchen", [4], "08:00", "16:00") + day_shifts(`Ann,""""`, [5], "08:00", "16:00")
  files = Files {
    rules: rules_with([]),
    rates: "person,department,from,rate\nAnn,,,20\nAnn,Kitchen,,30\n",
    shifts: rows,
  }

  expect files.run("{first_week} --format csv")
    == refused("overtime: shifts.csv: line 3: department \"\"\" has no letter or digit\n")
}

test "a dash isn't taken for a rate's department, even if it's listed" with scenarios {
  rows = day_shifts("Ann,Kitchen", [4], "08:00", "16:00")
  files = Files {
    rules: rules_with([`"departments": ["Kitchen", "-"]`]),
    rates: "person,department,from,rate\nAnn,,,20\nAnn,-,2027-01-01,25\n",
    shifts: rows,
  }

  expect files.run("{first_week} --format csv")
    == refused("overtime: rates.csv: line 3: department \"-\" has no letter or digit\n")
}

// Each place in the files that has a name.
table NameCell     | file: Str    | column: Str {
  rate_person      | "rates.csv"  | "person"
  rate_department  | "rates.csv"  | "department"
  shift_person     | "shifts.csv" | "person"
  shift_department | "shifts.csv" | "department"
}

// Line 3 of each file is for Ann in the Bar on `date`, except that `place` holds `cell`.
fn run_with_cell(rules: Str, place: NameCell, cell: Str, date: Str) -> CommandResult {
  var cells: List<Text> = ["Ann", "Bar", "Ann", "Bar"]
  cells[Int(place)] = "\"{cell.replace(`"`, `""`)}\""
  files = Files {
    rules,
    rates: "person,department,from,rate\nAnn,,,20\n{cells[..2].join(",")},{date},25",
    shifts: day_shifts("Ann,Bar", [4]) + "{cells[2..].join(",")},{date} 09:00,{date} 17:00",
  }

  files.run("{first_week} --format csv")
}

table Unseen         | character: Str {
  space              | " "
  tab                | "\t"
  no_break_space     | "\u{a0}"
  wide_space         | "\u{3000}"
  soft_hyphen        | "\u{ad}"
  zero_width_space   | "\u{200b}"
  direction_mark     | "\u{200e}"
  byte_order_mark    | "\u{feff}"
  variation_selector | "\u{fe0f}"
  hangul_filler      | "\u{3164}"  // Unicode calls this a letter.
  language_tag       | "\u{e0001}"
}

type Padding = List<Unseen> where it.size <= 4

test "a name that shows nothing is blank, wherever it is" (padding: Padding) with scenarios {
  set_time_limit(120s)
  place = each(NameCell.all)
  lines = """
    Ann,Bar,regular,,,480,20.00,160.00,complete
    Ann,Bar,regular,,,480,25.00,200.00,complete

    """
  rules = rules_with(if each(false, true) { [`"departments": ["Bar", "Front desk"]`] } else { [] })
  result =
    run_with_cell(rules, place, padding.map(unseen => unseen.character).join(""), "2027-01-05")
  if place is :rate_department {
    expect result == CommandResult { stdout: csv_header + lines }
  } else {
    expect result == refused("overtime: {place.file}: line 3: {place.column} is blank\n")
  }
}

table Sign        | written: Str | is_letter_or_digit: Bool {
  quote           | `"`          | false
  curly_quote     | "”"          | false
  ditto           | "\u{3003}"   | false
  modifier_quote  | "\u{2ba}"    | false
  dash            | "-"          | false
  long_vowel_dash | "\u{30fc}"   | false
  at_sign         | "@"          | false
  accent          | "\u{301}"    | false
  emoji           | "🍳"         | false
  empty_braille   | "\u{2800}"   | false
  latin           | "x"          | true
  cyrillic        | "Ж"          | true
  han             | "厨"         | true
  digit           | "1"          | true
  arabic_digit    | "\u{663}"    | true
  roman_numeral   | "Ⅳ"          | true
}

type Signs = List<Sign> where 1 <= it.size <= 3

test "a name is refused just when it has no visible letter or digit, whatever its date" (
  signs: Signs,
  has_filler: Bool,
  is_listed: Bool,
  is_in_period: Bool,
) with scenarios {
  set_time_limit(120s)
  place = each(NameCell.all)
  cell = signs.map(sign => sign.written).join("")
    + if has_filler { Unseen.hangul_filler.character } else { "" }
  list = "\"departments\": [\"Bar\", \"{cell.replace(`"`, `\"`)}\"]"
  rules = rules_with(if is_listed { [list] } else { [] })
  result = run_with_cell(rules, place, cell, if is_in_period { "2027-01-05" } else { "2020-01-05" })
  if not signs.any(sign => sign.is_letter_or_digit) {
    expect result == refused(
      "overtime: {place.file}: line 3: {place.column} \"{cell}\" has no letter or digit\n"
    )
  } else if place is :shift_person and is_in_period {
    expect result
      == refused("overtime: shifts.csv: line 3: {cell} has no rate for this shift in Bar\n")
  } else {
    expect result.exit_code == 0
  }
}
