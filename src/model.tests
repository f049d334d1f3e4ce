// Compares the program with a slow and plain reading of the rules, on random employers and shifts.
// The model shares no code with the program, and looks at all earlier work, however old.
import csv
import random { Rng }
import time
import ./calendar { Period }
import ./export
import ./names { Names }
import ./payroll { Inputs, Payroll }
import ./premiums
import ./rates
import ./report
import ./rulebook
import ./shifts
import ./terms { Terms }

// Each month begins on a Thursday. The clocks move by `jump` hours, `changes_at` hours into it.
table Place | zone: Str             | month: Str | behind_utc: Int | changes_at: Int | jump: Int {
  steady    | "UTC"                 | "1970-01"  | 0               | 0               | 0
  spring    | "America/Los_Angeles" | "2018-03"  | 8               | 10 * 24 + 2     | 1
  autumn    | "America/Sao_Paulo"   | "2018-02"  | 2               | 17 * 24         | -1
}

// Times are whole hours that have passed since the month began, and multipliers are in quarters.
data Job { person: Text, department: Text, start: Int, end: Int }

data Hour {
  person: Text,
  department: Text,
  day: Int,
  rule: Text,
  category: Text,
  base: Int,
  paid_as: Text,
  micros: Int,     // its pay, in millionths
  otherwise: Int,  // the same, if it weren't overtime
}

// The average is in millionths.
data Raise { name: Text, quarters: Int = 4, per_hour: Int = 0, average: Int? = none }

data World {
  place: Place,
  week_start: Int,  // 0 is Thursday
  day_start: Int,
  daily_after: Int,
  weekly_after: Int?,
  weekly_quarters: Int,
  streak_days: Int?,
  streak_quarters: Int,
  streak_resets: Bool,
  stacks: List<List<Text>>,
  is_averaged: Bool,
  not_in_average: List<Text>,
  holiday: Int,
  raise_day: Int,
  first: Int,
  last: Int,
  jobs: List<Job>,
}

fn random_world(edit rng: Rng, is_averaged: Bool) -> World {
  var jobs = List<Job>()
  for person in ["Ann", "Bo"] {
    var start = 24
    while start < 22 * 24 {
      end = start + 1 + rng.below(10)
      jobs.push(Job {
        person,
        department: if rng.below(2) == 0 { "Bar" } else { "Shop" },
        start,
        end,
      })

      start = end + match rng.below(60) {
        0 => -1
        1..=15 => 0
        else => rng.below(34)
      }
    }
  }

  rng.shuffle(edit jobs)
  names: List<Text> = ["overtime", "night", "holiday", "weekend"]
  first = 2 + rng.below(16)
  streak_resets = rng.below(2) == 0
  longest_streak = if streak_resets { 6 } else { 7 }  // The rules refuse a longer one that resets.
  World {
    place: Place.all[rng.below(Place.all.size)],
    week_start: rng.below(7),
    day_start: rng.below(2) * rng.below(24),
    daily_after: 4 + rng.below(6),
    weekly_after: if rng.below(4) > 0 { 10 + rng.below(31) } else { none },
    weekly_quarters: 5 + rng.below(3),
    streak_days: if rng.below(4) > 0 { 1 + rng.below(longest_streak) } else { none },
    streak_quarters: 5 + rng.below(2),
    streak_resets,
    stacks: List.filled_by(rng.below(3), _ => names.filter(_ => rng.below(3) > 0)),
    holiday: first + rng.below(4),
    raise_day: first + rng.below(4),
    first,
    last: first + rng.below(8),
    is_averaged,
    not_in_average: names[1..].filter(_ => rng.below(3) == 0),
    jobs,
  }
}

fn World.date(self, day: Int) -> Text { "{@place.month}-{(day + 1).zero_pad(2)}" }

// Counts from 1970, and not from the month's first day.
fn World.day_number(self, day: Int) -> Int {
  (time.Date.parse(@date(0)) else panic("it's a date")).day_number() + day
}

fn World.wall(self, at: Int) -> Int {
  if at < @place.changes_at { at } else { at + @place.jump }
}

fn World.clock(self, at: Int) -> Text {
  wall = @wall(at)
  time = "{@date(wall / 24)} {(wall % 24).zero_pad(2)}:00"
  is_repeated = wall == @wall(at - 1) or wall == @wall(at + 1)
  if is_repeated { "{time}-{(@place.behind_utc + at - wall).zero_pad(2)}:00" } else { time }
}

fn tier(hours: Int, quarters: Int) -> Text {
  "\{\"after_hours\": {hours}, \"multiplier\": {F64(quarters) / 4.0}}"
}

fn World.rules_json(self) -> Text {
  weekdays = ["thursday", "friday", "saturday", "sunday", "monday", "tuesday", "wednesday"]
  stacks = @stacks.map(stack => "[{stack.map(name => "\"{name}\"").join(",")}]")
  windows = [
    ("night", `"from": "22:00", "to": "06:00", "per_hour": 2`),
    ("holiday", `"on": ["holiday"], "multiplier": 2`),
    ("weekend", `"on": ["saturday", "sunday"], "multiplier": 1.25`),
  ].map(((name, rest)) => {
    "\{\"name\": \"{name}\", {rest}, \"in_average\": {not @not_in_average.has(name)}}"
  })

  overtime_rate = if @is_averaged { "weighted_average" } else { "own" }
  var fields: List<Text> = [
    "\"time_zone\": \"{@place.zone}\"",
    "\"week_starts\": \"{weekdays[@week_start]}\"",
    "\"day_starts\": \"{@day_start.zero_pad(2)}:00\"",
    "\"daily\": [{tier(@daily_after, 6)}, {tier(12, 8)}]",
    "\"stacks\": [{stacks.join(",")}]",
    "\"premiums\": [{windows.join(",")}]",
    "\"overtime_rate\": \"{overtime_rate}\"",
  ]
  if @weekly_after is some(hours) { fields.push("\"weekly\": [{tier(hours, @weekly_quarters)}]") }
  if @streak_days is some(days) {
    streak = "\"after_days\": {days}, \"resets_each_week\": {@streak_resets}"
    tiers = "[{tier(0, @streak_quarters)}, {tier(8, @streak_quarters + 2)}]"
    fields.push("\"consecutive\": \{{streak}, \"tiers\": {tiers}}")
  }

  "\{{fields.join(",")}}"
}

fn World.work_out(self) -> Payroll {
  var names = Names.new()
  rules = rulebook.parse(@rules_json())
  rate_rows = "Ann,,,20\nAnn,Bar,,30\nAnn,,{@date(@raise_day)},24\nBo,,,15\n"
  rows = @jobs.map(job => "{job.person},{job.department},{@clock(job.start)},{@clock(job.end)}\n")
  inputs = Inputs {
    rules,
    rates: rates.parse("person,department,from,rate\n{rate_rows}", edit names),
    holidays: premiums.parse_holidays("date\n{@date(@holiday)}"),
    shifts: shifts.parse(
      "person,department,start,end\n{rows.join("")}",
      rules.calendar,
      edit names,
    ),
  }

  payroll.work_out(inputs, Period { first: @day_number(@first), last: @day_number(@last) })
}

// Returns the minutes that the program's CSV has for each kind of line.
fn World.actual_lines(self, worked_out: Payroll) -> Map<Text, Int> {
  var minutes = Map<Text, Int>(), seen = Set<Text>()
  for row in csv.rows(export.pay_lines(worked_out), ',')[1..] {
    [person, department, category, rule, paid_as, count, rate, pay, status] =
      row else panic("nine cells")
    if @has_held_job_in_period(person) { expect status == "incomplete" }
    if not @jobs.any(job => job.person == person and @is_held(job)) { expect status == "complete" }
    expect (status == "incomplete") == @is_incomplete(person)
    if category == "held" { continue }

    is_new = seen.add("{person} {department} {category} {rule} {paid_as} {rate}")
    expect is_new

    worked = count.to_int() else panic("a number")
    (whole, some(places)) = rate.cut('.') else panic("a point")
    micros = "{whole}{places.pad_end(6, '0')}".to_int() else panic("a number")
    expect pay.replace(".", "").to_int() == nearest(micros * worked / 60, 10_000)
    minutes.get_or_insert("{person} {department} {category} {rule} {paid_as} {micros}", 0) += worked
  }

  minutes
}

// Divides, and rounds half up.
fn nearest(total: Int, divisor: Int) -> Int { (2 * total + divisor) / (2 * divisor) }

fn World.day_of(self, at: Int) -> Int { (@wall(at) - @day_start) / 24 }
fn World.week_of(self, day: Int) -> Int { (day + 7 - @week_start) / 7 }

fn World.is_held(self, job: Job) -> Bool {
  @jobs.count(
    other => other.person == job.person and other.start < job.end and job.start < other.end
  ) > 1
}

fn World.has_held_job_in_period(self, person: Str) -> Bool {
  @jobs.any(job => job.person == person and @first <= @day_of(job.start) <= @last and @is_held(job))
}

// The first day that counts toward the period.
fn World.counts_from(self) -> Int {
  var week_began = @first
  while @week_of(week_began - 1) == @week_of(@first) { week_began -= 1 }

  var from = if @weekly_after is none { @first } else { week_began }
  if @streak_days is some(days) {
    from = if @streak_resets { week_began } else { from - days }
  }

  if @is_averaged { min(from, week_began) } else { from }
}

// The last one.
fn World.counts_to(self) -> Int {
  var to = @last
  while @is_averaged and @week_of(to + 1) == @week_of(@last) { to += 1 }
  to
}

// Whether the job is held, and has an hour in the period or on a day that counts toward it.
fn World.is_for_review(self, job: Job) -> Bool {
  @is_held(job) and @day_of(job.end - 1) >= @counts_from() and @day_of(job.start) <= @counts_to()
}

fn World.is_incomplete(self, person: Str) -> Bool {
  @jobs.any(job => job.person == person and @is_for_review(job))
}

// Returns the overtime rule for an hour on `day`, and its multiplier. The rule is "" if there's
// none.
fn World.overtime(self, earlier: [Hour], day: Int) -> (Text, Int) {
  today = earlier.count(hour => hour.day == day)
  this_week = earlier.count(hour => {
    @week_of(hour.day) == @week_of(day) and hour.rule != "daily" and hour.rule != "consecutive"
  })

  var in_a_row = 0
  while earlier.any(hour => hour.day == day - in_a_row - 1) {
    if @streak_resets and @week_of(day - in_a_row - 1) != @week_of(day) { break }
    in_a_row += 1
  }

  var due: List<(Text, Int)> = [("", 4)]
  if in_a_row >= (@streak_days else 999) {
    due.push(("consecutive", if today >= 8 { @streak_quarters + 2 } else { @streak_quarters }))
  }

  if today >= @daily_after {
    due.push(("daily", if today >= 12 { 8 } else { 6 }))
  }

  if this_week >= (@weekly_after else 999) { due.push(("weekly", @weekly_quarters)) }
  due.sorted_by(option => -option.1)[0]
}

fn micros_with(base: Int, raises: [Raise]) -> Int {
  quarters = 4 + raises.sum(raise => if raise.average is none { raise.quarters - 4 } else { 0 })
  (base + raises.sum(raise => raise.per_hour)) * quarters * 250_000
    + raises.sum(raise => (raise.average else 0) * (raise.quarters - 4) / 4)
}

// Tries every subset of the raises.
fn World.best_micros(self, base: Int, raises: [Raise]) -> Int {
  var best = 0
  for mask in 0..(1 << raises.size) {
    var chosen = List<Raise>()
    for at, raise in raises {
      if ((mask >> at) & 1) == 1 { chosen.push(raise) }
    }

    if chosen.size > 1 and not @stacks.any(stack => chosen.all(raise => stack.has(raise.name))) {
      continue
    }

    best = max(best, micros_with(base, chosen))
  }

  best
}

// A tie goes to the first single raise, and then to the first stack.
fn World.paid_as(self, base: Int, raises: [Raise]) -> Text {
  var choices = List<List<Raise>>()
  for raise in raises { choices.push([raise]) }
  for stack in @stacks { choices.push(raises.filter(raise => stack.has(raise.name))) }
  best = @best_micros(base, raises)
  paid = choices.first_where(chosen => micros_with(base, chosen) == best) else return ""
  paid.map(raise => raise.shown()).join(" & ")
}

fn Raise.shown(self) -> Text {
  if @per_hour > 0 { return "{@name} +{@per_hour}" }
  times = "{@name} x{F64(@quarters) / 4.0}"
  if @average is some(micros) { "{times} of {as_rate(micros)}" } else { times }
}

fn World.premiums_at(self, at: Int) -> List<Raise> {
  wall = @wall(at)
  var raises = List<Raise>()
  if wall % 24 >= 22 or wall % 24 < 6 { raises.push(Raise { name: "night", per_hour: 2 }) }
  if wall / 24 == @holiday { raises.push(Raise { name: "holiday", quarters: 8 }) }
  if wall / 24 % 7 is 2 | 3 { raises.push(Raise { name: "weekend", quarters: 5 }) }
  raises
}

fn World.base(self, job: Job, at: Int) -> Int {
  if job.person == "Bo" { return 15 }
  if job.department == "Bar" { return 30 }
  if @day_of(at) >= @raise_day { 24 } else { 20 }
}

// The straight rate of each hour that the person worked in the workweek of `day`.
fn World.straight_rates(self, person: Str, day: Int) -> List<Int> {
  var straight = List<Int>()
  for job in @jobs {
    for at in job.start..job.end {
      if job.person != person or @week_of(@day_of(at)) != @week_of(day) or @is_held(job) {
        continue
      }

      raises = @premiums_at(at).filter(raise => not @not_in_average.has(raise.name))
      straight.push(@best_micros(@base(job, at), raises))
    }
  }

  straight
}

fn mean(micros: [Int]) -> Int { nearest(micros.sum(), micros.size * 100) * 100 }

fn World.hour(self, job: Job, at: Int, earlier: [Hour]) -> Hour {
  day = @day_of(at)
  base = @base(job, at)
  var raises = @premiums_at(at)
  otherwise = @best_micros(base, raises)
  (rule, quarters) = @overtime(earlier, day)
  if rule != "" {
    average: Int? = if @is_averaged { mean(@straight_rates(job.person, day)) } else { none }
    raises.insert(0, Raise { name: "overtime", quarters, average })
  }

  category = if rule != "" { "overtime" } else if raises.is_empty() { "regular" } else { "premium" }
  Hour {
    person: job.person,
    department: job.department,
    day,
    rule,
    category,
    base,
    paid_as: @paid_as(base, raises),
    micros: @best_micros(base, raises),
    otherwise,
  }
}

// Every hour that isn't held, in the period or not. Each person's are in order.
fn World.history(self) -> List<Hour> {
  var hours = List<Hour>()
  for person in ["Ann", "Bo"] {
    var earlier = List<Hour>()
    for job in @jobs.sorted_by(job => job.start) {
      if job.person != person or @is_held(job) { continue }
      for at in job.start..job.end { earlier.push(@hour(job, at, earlier)) }
    }

    hours.append(earlier)
  }

  hours
}

fn World.paid(self, history: [Hour]) -> List<Hour> {
  history.filter(hour => @first <= hour.day <= @last)
}

fn expected_lines(paid: [Hour]) -> Map<Text, Int> {
  var minutes = Map<Text, Int>()
  for hour in paid {
    minutes.get_or_insert(
      "{hour.person} {hour.department} {hour.category} {hour.rule} {hour.paid_as} {hour.micros}",
      0,
    ) += 60
  }

  minutes
}

// Returns the minutes of overtime that each department drove.
fn World.driven(self, history: [Hour]) -> Map<Text, Int> {
  var driven = Map<Text, Int>()
  for (person, rule, day), overtime in @paid(history)
      .group_by(hour => (hour.person, hour.rule, hour.day)) {
    if rule == "" { continue }

    // Nothing that came after the overtime led up to it.
    last = history.find_last_where(hour => overtime.has(hour)) else panic("it's from the history")
    lead_up = history[..last + 1].filter(hour => {
      hour.person == person and match rule[..] {
        "daily" => hour.day == day
        "weekly" => @week_of(hour.day) == @week_of(day) and hour.rule[..] is "" | "weekly"
        else => hour.day >= day - (@streak_days else panic("there's a streak"))
      }
    })

    // There are two departments. The one that came first gets its share to the nearest minute.
    minutes = overtime.size * 60
    weight = lead_up.count(hour => hour.department == lead_up[0].department)
    share = (2 * minutes * weight + lead_up.size) / (2 * lead_up.size)
    driven.get_or_insert(lead_up[0].department, 0) += share
    if lead_up.first_where(hour => hour.department != lead_up[0].department) is some(other) {
      driven.get_or_insert(other.department, 0) += minutes - share
    }
  }

  driven
}

fn World.is_marked(self, name: Str, hours: [Hour]) -> Bool {
  @jobs.any(job => @is_for_review(job) and is_in(name, job.person, job.department))
    or hours.any(hour => hour.department == name and @is_incomplete(hour.person))
}

fn is_in(row: Str, person: Str, department: Str) -> Bool {
  row == "Total" or row == person or row == department
}

fn as_time(minutes: Int) -> Text { "{minutes / 60}:{(minutes % 60).zero_pad(2)}" }
fn as_money(cents: Int) -> Text { "{(cents / 100).with_commas()}.{(cents % 100).zero_pad(2)}" }

fn as_rate(micros: Int) -> Text {
  var places = (micros % 1_000_000).zero_pad(6)
  while places.size > 2 and places.ends_with("0") { _ = places.pop() }
  "{micros / 1_000_000}.{places}"
}

// Each pay line is rounded once.
fn cents_for(hours: [Hour]) -> Int {
  hours
    .group_by(hour => (hour.person, hour.department, hour.base, hour.rule, hour.paid_as))
    .values()
    .sum(line => nearest(line.sum(hour => hour.micros), 10_000))
}

fn totals_row(name: Str, own: [Hour], is_marked: Bool) -> Text {
  columns = ["regular", "overtime", "premium"].map(
    category => "{own.count(hour => hour.category == category)}:00"
  )
  mark = if is_marked { " INCOMPLETE" } else { "" }
  "{name} {columns.join(" ")} {own.size}:00 {as_money(cents_for(own))}{mark}"
}

// The rows of the summary's three tables, with one space between cells.
fn World.expected_rows(self, history: [Hour]) -> List<Text> {
  paid = @paid(history)
  var rows = List<Text>()
  for name in ["Ann", "Bo", "Total", "Bar", "Shop", "Total"] {
    own = paid.filter(hour => is_in(name, hour.person, hour.department))
    is_marked = @is_marked(name, paid)
    if own.is_empty() and not is_marked and name != "Total" { continue }
    rows.push(totals_row(name, own, is_marked))
  }

  all_minutes = paid.count(hour => hour.rule != "") * 60
  if all_minutes == 0 { return rows }
  var driven = @driven(history).entry_list().map(entry => (entry.key, entry.value))
  driven.sort_by(((name, minutes)) => (-minutes, name))
  driven.push(("Total", all_minutes))
  counted = history.filter(hour => @counts_from() <= hour.day <= @counts_to())
  for (name, minutes) in driven {
    own = paid.filter(hour => is_in(name, hour.person, hour.department))
    columns =
      ["daily", "weekly", "consecutive"].map(rule => "{own.count(hour => hour.rule == rule)}:00")
    extra = as_money(cents_for(own) - own.sum(hour => hour.otherwise) / 10_000)
    percent = (200 * minutes + all_minutes) / (2 * all_minutes)
    mark = if @is_marked(name, counted) { " INCOMPLETE" } else { "" }
    rows.push("{name} {columns.join(" ")} {extra} {as_time(minutes)} {percent}%{mark}")
  }

  rows
}

// The rows of "Weekly averages". A workweek may begin before the month does.
fn World.expected_averages(self, history: [Hour]) -> List<Text> {
  var rows = List<Text>()
  for hour in @paid(history) {
    if not @is_averaged or hour.rule == "" { continue }
    began = @day_number(@week_of(hour.day) * 7 - 7 + @week_start)
    straight = @straight_rates(hour.person, hour.day)
    figures = "{straight.size}:00 {as_money(straight.sum() / 10_000)} {as_rate(mean(straight))}"
    _ = rows.push_unique("{hour.person} {time.Date.from_day_number(began)} {figures}")
  }

  rows
}

fn table_rows(summary: Str) -> List<Text> {
  summary.lines()
    .filter(line => line.cut(' ').0 is "Ann" | "Bo" | "Bar" | "Shop" | "Total")
    .map(line => line.words().list().join(" "))
}

test "the pay lines and the printed summary match a plain model" (seed: u64) {
  set_time_limit(120s)
  var rng = random.new(seed)
  world = random_world(edit rng, each(false, true))
  history = world.history()
  worked_out = world.work_out()
  expect world.actual_lines(worked_out) == expected_lines(world.paid(history))

  rules = rulebook.parse(world.rules_json())
  expect table_rows(report.summary(worked_out, rules)) == world.expected_rows(history)

  detail = report.detail(worked_out, rules.calendar)
  expect table_rows(detail.cut_text("Weekly averages").1 else "")
    == world.expected_averages(history)
}

// The rows of one department's two tables, given its paid hours and its jobs for review.
fn World.expected_department_rows(self, department: Str, paid: [Hour], held: [Job]) -> List<Text> {
  var rows = List<Text>(), is_marked = false
  for person in ["Ann", "Bo"] {
    own = paid.filter(hour => hour.person == person)
    if own.is_empty() and not held.any(job => job.person == person) { continue }
    rows.push(totals_row(person, own, @is_incomplete(person)))
    is_marked = is_marked or @is_incomplete(person)
  }

  total = totals_row("Total", paid, is_marked)
  if rows.is_empty() { return [total, total] }
  rows + [total, totals_row(department, paid, is_marked), total]
}

// The line of the shifts file and the department, from each row that begins with a line.
fn numbered_rows(text: Str) -> Set<(Int, Text)> {
  var rows = Set<(Int, Text)>()
  for line in text.lines() {
    [first, _, department, ..] = line.words().list() else continue
    if first.to_int() is some(number) { rows.add((number, department)) }
  }

  rows
}

test "a department's report matches the model's time in that department" (seed: u64) {
  set_time_limit(120s)
  var rng = random.new(seed)
  var world = random_world(edit rng, each(false, true))

  // In a short period, a person's overlap is often in a department where they have no other time.
  if rng.below(2) == 0 { world.last = world.first }
  if rng.below(2) == 0
      and world.jobs.first_where(job => world.day_of(job.start) == world.first) is some(job) {
    world.jobs.push(job)
  }

  history = world.history()
  whole = world.work_out()
  rules = rulebook.parse(world.rules_json())
  for (department, other) in [("Bar", "Shop"), ("Shop", "Bar")] {
    own = history.filter(hour => hour.department == department)
    held = world.jobs.filter(job => job.department == department and world.is_for_review(job))
    shown = whole.narrowed_to(department, rules.thresholds.week_starts)
    summary = report.summary(shown, rules)
    detail = report.detail(shown, rules.calendar)
    lines = export.pay_lines(shown)
    expect not (summary + detail + lines).contains(other)

    rows = world.expected_department_rows(department, world.paid(own), held)
    expect table_rows(summary) == rows
    expect shown.is_complete() == not rows.any(row => row.ends_with("INCOMPLETE"))
    expect world.actual_lines(shown) == expected_lines(world.paid(own))
    expect table_rows(detail.cut_text("Weekly averages").1 else "") == world.expected_averages(own)

    var held_rows = Set<(Int, Text)>(), paid_rows = Set<(Int, Text)>()
    for at, job in world.jobs {
      if job.department != department { continue }
      if world.is_for_review(job) { held_rows.add((at + 2, job.department)) }
      if not world.is_held(job)
          and world.day_of(job.end - 1) >= world.first
          and world.day_of(job.start) <= world.last {
        paid_rows.add((at + 2, job.department))
      }
    }

    expect numbered_rows(summary) == held_rows and numbered_rows(detail) == paid_rows
    expect summary.contains("Held for review") == not held.is_empty()
    expect lines.count(",held,") == held.size
  }
}

// Each paid stretch's minutes and terms, by its person and its start.
fn World.paid_time(self) -> Map<(Text, Int), (Int, Terms)> {
  var paid = Map<(Text, Int), (Int, Terms)>()
  for person in @work_out().people {
    for (stretch, terms) in person.priced {
      paid[(person.name, stretch.start)] = (stretch.minutes, terms)
    }
  }

  paid
}

test "a minute is paid the same wherever the pay periods are cut" (seed: u64) {
  set_time_limit(120s)
  var rng = random.new(seed)
  var world = random_world(edit rng, each(false, true))
  world.last += 1
  cut = world.first + rng.below(world.last - world.first)

  var in_parts = World { ..world, last: cut }.paid_time()
  for start, paid in (World { ..world, first: cut + 1 }).paid_time() { in_parts[start] = paid }
  expect in_parts == world.paid_time()
}

test "choosing the average changes no category, and no rate but overtime's" (seed: u64) {
  set_time_limit(120s)
  var rng = random.new(seed)
  world = random_world(edit rng, true)
  averaged = world.paid_time()
  own = World { ..world, is_averaged: false }.paid_time()
  expect averaged.keys() == own.keys()
  for start, (minutes, terms) in averaged {
    (own_minutes, own_terms) = own.get(start) else panic("they have the same keys")
    expect minutes == own_minutes and terms.overtime == own_terms.overtime
    expect terms.overtime is not none or terms == own_terms
  }
}

// Ends each job where the next one that overlaps it starts.
fn World.mended(self) -> World {
  sorted = @jobs.sorted_by(job => (job.person[..], job.start))
  var jobs = List<Job>()
  for at, job in sorted {
    var end = job.end
    if sorted.get(at + 1) is some(next) and next.person == job.person { end = min(end, next.start) }
    if job.start < end { jobs.push(Job { ..job, end }) }
  }

  World { ..self, jobs }
}

// A percentage is left out, since it's of the total, which has its own mark.
fn World.figures(self) -> List<Text> {
  summary = report.summary(@work_out(), rulebook.parse(@rules_json()))
  table_rows(summary).map(row => row.words().filter(cell => not cell.ends_with("%")).join(" "))
}

test "a row that isn't marked stays the same once the overlaps are mended" (seed: u64) {
  set_time_limit(120s)
  var rng = random.new(seed)
  var world = random_world(edit rng, each(false, true))

  // In a long period, an incomplete person has worked everywhere, and every department is marked.
  world.last = world.first + rng.below(2)
  if world.jobs.first_where(job => world.day_of(job.start) == world.first) is some(job) {
    world.jobs.push(job)
  }

  mended = world.mended().figures()
  for row in world.figures() { expect row.ends_with("INCOMPLETE") or mended.has(row) }
}
