import ./names { Names }
import ./overtime { Streak }
import ./samples { day_shifts, january }

// Describes each stretch, and then each held shift.
fn timesheet(rows: Str, period: Period, rules: Rules) -> List<Text> {
  var names = Names.new()
  own = shifts.parse("person,department,start,end\n{rows}", rules.calendar, edit names)
  built = build(own, rules, Set(), period)
  built.stretches.map(stretch => {
    var words: List<Text> = [rules.calendar.show_time(stretch.start)[8..], "{stretch.minutes}m"]
    if stretch.overtime is some(paid) { words.push(paid.rule.name) }
    (words + stretch.premiums.map(premium => premium.name)).join(" ")
  }) + built.held.map(held => "{held.shift.line} overlaps {held.overlaps_line}")
}

test "a shift that crosses midnight is split between two workdays" {
  expect timesheet("Ann,Bar,2027-01-04 15:00,2027-01-05 07:00", january(4, 10), samples.rules())
    == [
      "04 15:00 420m",
      "04 22:00 60m night",
      "04 23:00 60m daily night",
      "05 00:00 360m night",
      "05 06:00 60m",
    ]
}

test "a later start to the workday keeps a night shift whole" {
  var rules = samples.rules()
  rules.calendar.day_starts = 12 * 60
  expect timesheet("Ann,Bar,2027-01-04 22:00,2027-01-05 08:00", january(4, 4), rules)
    == ["04 22:00 480m night", "05 06:00 120m daily"]
}

test "a day's hours add up across departments, in any order of rows" {
  rows =
    day_shifts("Ann,Bar", [4], "14:00", "19:00") + day_shifts("Ann,Shop", [4], "09:00", "14:00")
  expect timesheet(rows, january(4, 4), samples.rules())
    == ["04 09:00 300m", "04 14:00 180m", "04 17:00 120m daily"]
}

test "work earlier in the week counts, and other work outside the period doesn't" {
  rows = day_shifts("Ann,Bar", [3, 4, 5, 6, 7, 8, 9, 10])
  expect timesheet(rows, january(9, 9), samples.rules()) == [
    "04 09:00 480m",
    "05 09:00 480m",
    "06 09:00 480m",
    "07 09:00 480m",
    "08 09:00 480m",
    "09 09:00 480m weekly",
  ]
}

test "with an average, every day of the period's workweeks counts, and no other" {
  var rules = samples.averaged_rules()
  rules.thresholds.weekly = []
  rows = day_shifts("Ann,Bar", [3, 3, 4, 5, 5, 10, 16, 16, 17, 18, 18])
  expect timesheet(rows, january(10, 11), rules) == [
    "04 09:00 480m",
    "10 09:00 480m",
    "17 09:00 480m",
    "5 overlaps 6",
    "6 overlaps 5",
    "8 overlaps 9",
    "9 overlaps 8",
  ]
}

test "with an average, a streak still looks back from the period's first day" {
  var rules = samples.averaged_rules()
  rules.thresholds.weekly = []
  rules.thresholds.consecutive = Streak { after_days: 3, resets_each_week: false, tiers: [] }
  expect counted_days(rules, january(5, 5)) == january(2, 10)
  expect counted_days(rules, january(9, 9)) == january(4, 10)
}

test "overlapping shifts are held, and count toward nothing" {
  rows = day_shifts("Ann,Bar", [4, 4, 20, 20]) + day_shifts("Ann,Bar", [4], "17:00", "18:00")
  expect timesheet(rows, january(4, 10), samples.rules())
    == ["04 17:00 60m", "2 overlaps 3", "3 overlaps 2"]
}

test "a shift is held even if what it overlaps is after the period" {
  rows = "Ann,Bar,2027-01-10 22:00,2027-01-11 10:00\n" + day_shifts("Ann,Bar", [11])
  expect timesheet(rows, january(4, 10), samples.rules()) == ["2 overlaps 3"]
}

test "a shift of thousands of years is cut to the period, in the farthest time zones too" {
  name = each("Etc/GMT+12", "Pacific/Kiritimati")
  rules = rulebook.parse(
    "\{\"time_zone\": \"{name}\", \"week_starts\": \"monday\", \"day_starts\": \"{each("00:00", "23:59")}\"}"
  )
  [only] = timesheet("Ann,Bar,0027-01-04 09:00,9027-01-04 17:00", january(5, 5), rules)
    else panic("there's one workday")
  expect only.starts_with("05") and only.ends_with(" 1440m")
}
