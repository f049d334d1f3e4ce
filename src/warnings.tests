import ./overtime { Streak }
import ./samples { day_shifts, january }
import ./sheet

fn warnings_for(rows: Str, period: Period) -> Text {
  about(samples.inputs(rows, samples.rules()), period).join("; ")
}

test "a shift of more than a day is pointed out" {
  expect warnings_for("Ann,Bar,2027-01-04 09:00,2027-01-05 09:00", january(4, 10)) == ""
  expect warnings_for("Ann,Bar,2027-01-04 09:00,2027-01-05 09:01", january(4, 10))
    == "Ann's shift on line 2 lasts more than 24 hours"
}

test "shifts that are partly or wholly outside the period are counted" {
  rows = day_shifts("Ann,Bar", [3, 4]) + "Ann,Bar,2027-01-10 22:00,2027-01-11 06:00"
  expect warnings_for(rows, january(4, 10))
    == "time outside the period isn't paid here, and is in 2 shifts"
  expect warnings_for("Ann,Bar,2027-01-10 22:00,2027-01-11 00:00", january(4, 10)) == ""
}

test "a period that starts in midweek asks for the rest of that week" {
  expect warnings_for(day_shifts("Ann,Bar", [6]), january(6, 15))
    == "work from 2027-01-04 on counts toward this period's overtime, but the file has none before 2027-01-06"
  expect warnings_for(day_shifts("Ann,Bar", [5, 6]), january(6, 15))
    == "time outside the period isn't paid here, and is in 1 shift"
}

fn averaged_warnings(rows: Str, period: Period, word: Str) -> List<Text> {
  about(samples.inputs(rows, samples.averaged_rules()), period)
    .filter(warning => warning.contains(word))
}

test "a workweek is unfinished until some shift has time on its remaining days" {
  (rows, last, is_unfinished) = each(
    ("", 9, true),
    ("", 10, false),
    ("Bo,Bar,2027-01-08 22:00,2027-01-09 00:00", 8, true),
    ("Bo,Bar,2027-01-08 22:00,2027-01-09 00:01", 8, false),
    ("Bo,Bar,2027-01-10 23:59,2027-01-11 08:00", 8, false),
    ("Bo,Bar,2027-01-11 00:00,2027-01-11 08:00", 8, true),
    (
      "Bo,Bar,2027-01-09 09:00,2027-01-09 17:00\nBo,Bar,2027-01-09 16:00,2027-01-09 18:00",
      8,
      false,
    ),
  )
  warning = "the averages may change, since the workweek runs to 2027-01-10 and the file has no work on its remaining days"
  expect averaged_warnings(rows, january(4, last), "averages").join("; ")
    == if is_unfinished { warning } else { "" }
  expect not warnings_for(rows, january(4, last)).contains("averages")
}

// Ann and Bo have rates, and the others don't.
table Worker | spelling: Str {
  ann        | "Ann"
  bo         | "Bo"
  cy         | "Cy"
  di         | "Di"
}

// Hours are counted from the start of 1 January.
type StartHour = Int where 0 <= it < 14 * 24
type Length = Int where 1 <= it <= 30
data Job { worker: Worker, start: StartHour, length: Length }

fn clock(hour: Int) -> Text {
  "2027-01-{(hour / 24 + 1).zero_pad(2)} {(hour % 24).zero_pad(2)}:00"
}

test "each name with no rates and earlier work that counts is given once, and no other" (
  jobs: List<Job>,
) {
  // The period starts on Thursday the 7th, and these are the first days that count toward it.
  (is_weekly, has_streak, counts_from) = each((false, false, 7), (true, false, 4), (true, true, 2))
  day_starts = each(0, 6)
  var rules = samples.rules()
  rules.calendar.day_starts = day_starts * 60
  if not is_weekly { rules.thresholds.weekly = [] }
  if has_streak {
    rules.thresholds.consecutive = Streak { after_days: 2, resets_each_week: false, tiers: [] }
  }

  var rows = "", expected = List<Text>(), named = Set<Worker>()
  for at, job in jobs {
    name = job.worker.spelling
    end = job.start + job.length
    rows.add("{name},Bar,{clock(job.start)},{clock(end)}\n")
    counts = max(job.start, (counts_from - 1) * 24 + day_starts) < min(end, 6 * 24 + day_starts)
    if counts and job.worker is :cy | :di and named.add(job.worker) {
      expected.push("{name} {at + 2}")
    }
  }

  // The name is a warning's first word, and the line is its last.
  given = about(samples.inputs(rows, rules), january(7, 10))
    .filter(warning => warning.contains("no rates"))
    .map(warning => "{warning.cut(' ').0} {warning.cut_last(' ').1 else ""}")
  expect given == expected
}

// Dates at both ends of a year, where a slip of a day would show.
type NearYear = Int where 2025 <= it <= 2029
data Edge { year: NearYear, is_last_day: Bool }

fn Edge.day(self) -> Int {
  sheet.read_day("date", if @is_last_day { "{@year}-12-31" } else { "{@year}-01-01" })
}

test "each year of the period with no holiday is named, if a premium is on holidays" (
  one: Edge,
  other: Edge,
  holidays: List<Edge>,
) {
  (from, to) = if one.day() <= other.day() { (one, other) } else { (other, one) }
  (on, needs_holidays) =
    each((`"holiday"`, true), (`"sunday", "holiday"`, true), (`"sunday"`, false))
  extra = "\"per_hour\": 2}, \{\"name\": \"rest\", \"on\": [{on}], \"multiplier\": 2}"
  var inputs =
    samples.inputs("", rulebook.parse(samples.rules_json.replace(`"per_hour": 2}`, extra)))
  for holiday in holidays { _ = inputs.holidays.add(holiday.day()) }
  day_starts = each(0, 1)
  inputs.rules.calendar.day_starts = day_starts

  var expected = List<Text>()
  last_year = if to.is_last_day and day_starts > 0 { to.year + 1 } else { to.year }
  for year in from.year..=last_year {
    if needs_holidays and not holidays.any(holiday => holiday.year == year) {
      expected.push("the holidays file has no date in {year}")
    }
  }

  given = about(inputs, Period { first: from.day(), last: to.day() })
  expect given.filter(warning => warning.contains("holidays")) == expected
}
