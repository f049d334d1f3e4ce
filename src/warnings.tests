import ./overtime { Streak }
import ./samples { day_shifts, january }
import ./sheet

fn warnings_for(rows: Str, period: Period) -> Text {
  about(samples.inputs(rows, samples.rules()), period).join("; ")
}

test "a shift of more than a day is pointed out" {
  expect warnings_for("Ann,Bar,2027-01-04 09:00,2027-01-05 09:00", january(4, 10)) == ""
  expect warnings_for("Ann,Bar,2027-01-04 09:00,2027-01-05 09:01", january(4, 10))
    == "Ann's shift on line 2 lasts more than 24 hours"
}

test "shifts that are partly or wholly outside the period are counted" {
  rows = day_shifts("Ann,Bar", [3, 4]) + "Ann,Bar,2027-01-10 22:00,2027-01-11 06:00"
  expect warnings_for(rows, january(4, 10))
    == "time outside the period isn't paid here, and is in 2 shifts"
  expect warnings_for("Ann,Bar,2027-01-10 22:00,2027-01-11 00:00", january(4, 10)) == ""
}

test "a period that starts in midweek asks for the rest of that week" {
  expect warnings_for(day_shifts("Ann,Bar", [6]), january(6, 15))
    == "work from 2027-01-04 on counts toward this period's overtime, but the file has none before 2027-01-06"
  expect warnings_for(day_shifts("Ann,Bar", [5, 6]), january(6, 15))
    == "time outside the period isn't paid here, and is in 1 shift"
}

// With no weekly tiers, only the average makes days outside the period count.
fn averaged_warnings(rows: Str, period: Period, word: Str) -> List<Text> {
  var rules = samples.averaged_rules()
  rules.thresholds.weekly = []
  rules.premiums[0].on = [:holiday]
  about(samples.inputs(rows, rules), period).filter(warning => warning.contains(word))
}

test "with an average, the warnings look at the period's whole workweeks" {
  rows = "Bo,Bar,2027-01-09 09:00,2027-01-10 10:00\nBo,Bar,2027-01-11 09:00,2027-01-12 10:00"
  expect averaged_warnings(rows, january(6, 7), "24 hours")
    == ["Bo's shift on line 2 lasts more than 24 hours"]
  expect averaged_warnings(rows, january(6, 7), "none before") == [
    "work from 2027-01-04 on counts toward this period's overtime, but the file has none before 2027-01-06",
  ]

  // 30 December and 2 January are in one workweek.
  expect averaged_warnings("", each(january(-1, -1), january(2, 2)), "holidays")
    == ["the holidays file has no date in 2026", "the holidays file has no date in 2027"]
  expect averaged_warnings("", january(4, 4), "holidays")
    == ["the holidays file has no date in 2027"]
}

test "a workweek is unfinished until some shift has time on its remaining days" {
  (rows, last, is_unfinished) = each(
    ("", 9, true),
    ("", 10, false),
    ("Bo,Bar,2027-01-08 22:00,2027-01-09 00:00", 8, true),
    ("Bo,Bar,2027-01-08 22:00,2027-01-09 00:01", 8, false),
    ("Bo,Bar,2027-01-10 23:59,2027-01-11 08:00", 8, false),
    ("Bo,Bar,2027-01-11 00:00,2027-01-11 08:00", 8, true),
    (
      "Bo,Bar,2027-01-09 09:00,2027-01-09 17:00\nBo,Bar,2027-01-09 16:00,2027-01-09 18:00",
      8,
      false,
    ),
  )
  warning = "the averages may change, since the workweek runs to 2027-01-10 and the file has no work on its remaining days"
  expect averaged_warnings(rows, january(4, last), "averages").join("; ")
    == if is_unfinished { warning } else { "" }
  expect not warnings_for(rows, january(4, last)).contains("averages")
}

// Ann and Bo have rates, and the others don't.
table Worker | spelling: Str {
  ann        | "Ann"
  bo         | "Bo"
  cy         | "Cy"
  di         | "Di"
}

// Hours are counted from the start of 1 January.
type StartHour = Int where 0 <= it < 14 * 24
type Length = Int where 1 <= it <= 30
data Job { worker: Worker, start: StartHour, length: Length }

fn clock(hour: Int) -> Text {
  "2027-01-{(hour / 24 + 1).zero_pad(2)} {(hour % 24).zero_pad(2)}:00"
}

// Rules, and the first and last days that they count toward a period of Thursday the 7th and the
// 8th.
fn each_way_to_count() -> (Rules, Int, Int) {
  (is_weekly, has_streak, is_averaged, counts_from, counts_to) = each(
    (false, false, false, 7, 8),
    (true, false, false, 4, 8),
    (true, true, false, 2, 8),
    (false, false, true, 4, 10),
    (true, true, true, 2, 10),
  )
  var rules = if is_averaged { samples.averaged_rules() } else { samples.rules() }
  rules.calendar.day_starts = each(0, 6) * 60
  if not is_weekly { rules.thresholds.weekly = [] }
  if has_streak {
    rules.thresholds.consecutive = Streak { after_days: 2, resets_each_week: false, tiers: [] }
  }

  (rules, counts_from, counts_to)
}

test "each name with no rates and other work that counts is given once, and no other" (
  jobs: List<Job>,
) {
  (rules, counts_from, counts_to) = each_way_to_count()
  day_starts = rules.calendar.day_starts / 60
  var rows = "", expected = List<Text>(), named = Set<Worker>()
  for at, job in jobs {
    name = job.worker.spelling
    end = job.start + job.length
    rows.add("{name},Bar,{clock(job.start)},{clock(end)}\n")
    is_earlier = max(job.start, (counts_from - 1) * 24 + day_starts) < min(end, 6 * 24 + day_starts)
    is_later = max(job.start, 8 * 24 + day_starts) < min(end, counts_to * 24 + day_starts)
    if (is_earlier or is_later) and job.worker is :cy | :di and named.add(job.worker) {
      side = if is_earlier { "earlier" } else { "later" }
      expected.push(
        "{name} has no rates, but has {side} work that counts toward this period's overtime, first on line {at + 2}"
      )
    }
  }

  given = about(samples.inputs(rows, rules), january(7, 8))
    .filter(warning => warning.contains("no rates"))
  expect given == expected
}

test "only a shift with earlier time and none in the period ends the warning about earlier days" (
  drawn: List<Job>,
) {
  (rules, counts_from, _) = each_way_to_count()
  day_starts = rules.calendar.day_starts / 60
  counting_starts = (counts_from - 1) * 24 + day_starts
  period_starts = 6 * 24 + day_starts

  // This one ends just as the period starts, or else an hour into it. Its twin has them both held.
  night = Job { worker: :bo, start: period_starts - 2, length: each(2, 3) }
  jobs = drawn + List.filled(each(0..3), night)
  rows = jobs.map(job => {
    "{job.worker.spelling},Bar,{clock(job.start)},{clock(job.start + job.length)}\n"
  })

  earlier = jobs.filter(job => {
    max(job.start, counting_starts) < min(job.start + job.length, period_starts)
  })

  warning = "work from 2027-01-0{counts_from} on counts toward this period's overtime, but the file has none before 2027-01-07"
  given = about(samples.inputs(rows.join(""), rules), january(7, 8))
    .filter(each => each.contains("none before"))
  if counts_from == 7 or earlier.any(job => job.start + job.length <= period_starts) {
    expect given.is_empty()
  } else if earlier.is_empty() {
    expect given == [warning]
  } else {
    expect given == ["{warning}, apart from shifts that run into the period"]
  }
}

// Dates at both ends of a year, where a slip of a day would show.
type NearYear = Int where 2025 <= it <= 2029
data Edge { year: NearYear, is_last_day: Bool }

fn Edge.day(self) -> Int {
  sheet.read_day("date", if @is_last_day { "{@year}-12-31" } else { "{@year}-01-01" })
}

test "each year of the period with no holiday is named, if a premium is on holidays" (
  one: Edge,
  other: Edge,
  holidays: List<Edge>,
) {
  (from, to) = if one.day() <= other.day() { (one, other) } else { (other, one) }
  (on, needs_holidays) =
    each((`"holiday"`, true), (`"sunday", "holiday"`, true), (`"sunday"`, false))
  extra = "\"per_hour\": 2}, \{\"name\": \"rest\", \"on\": [{on}], \"multiplier\": 2}"
  var inputs =
    samples.inputs("", rulebook.parse(samples.rules_json.replace(`"per_hour": 2}`, extra)))
  for holiday in holidays { _ = inputs.holidays.add(holiday.day()) }
  day_starts = each(0, 1)
  inputs.rules.calendar.day_starts = day_starts

  var expected = List<Text>()
  last_year = if to.is_last_day and day_starts > 0 { to.year + 1 } else { to.year }
  for year in from.year..=last_year {
    if needs_holidays and not holidays.any(holiday => holiday.year == year) {
      expected.push("the holidays file has no date in {year}")
    }
  }

  given = about(inputs, Period { first: from.day(), last: to.day() })
  expect given.filter(warning => warning.contains("holidays")) == expected
}
