// Decides which of one person's worked minutes are overtime, and under which rule.
import ./calendar { Day, Period, Weekday, week_of }

part proofs/look_back

pub type Multiplier = Decimal(4) where 1 <= it <= 100, "must be 1 to 100"

// It's in hours, and a step of 0.05 is three minutes.
pub type Threshold = Decimal(2)
  where 0 <= it <= 168 and it.units % 5 == 0, "must be 0 to 168 hours, in whole minutes"

// Time past `after_hours` is paid at `multiplier` times the rate.
pub data Tier { after_hours: Threshold, multiplier: Multiplier }

pub type DayCount = Int where 1 <= it <= 366

// The tiers for a workday that follows `after_days` worked days in a row.
pub data Streak { after_days: DayCount, resets_each_week: Bool, tiers: List<Tier> }
  where after_days < 7 or not resets_each_week,
    "after_days must be under 7 with resets_each_week, since it counts the days before, so the seventh day needs 6"

pub data Thresholds {
  week_starts: Weekday,
  daily: List<Tier> = [],
  weekly: List<Tier> = [],
  consecutive: Streak? = none,
}

pub table Rule | title: Str {
  consecutive  | "consecutive-day"
  daily        | "daily"
  weekly       | "weekly"
}

pub data Overtime { rule: Rule, multiplier: Multiplier }

// A worked minute. It has one field for its overtime, so it can't be overtime under two rules.
pub data Minute { day: Day, overtime: Overtime? }

fn Tier.after_minutes(self) -> Int {
  claim result * 100 == @after_hours.units * 60

  @after_hours.units * 60 / 100
}

// Returns the multiplier for the minute that follows `worked` minutes, if it's past any tier.
fn multiplier_after(tiers: [Tier], worked: Int) -> Multiplier? {
  claim (result is none) == every tier in tiers { worked < tier.after_minutes() }
  claim if result is some(best) {
    any tier in tiers { worked >= tier.after_minutes() and tier.multiplier == best }
  }

  claim if result is some(best) {
    every tier in tiers {
      if worked >= tier.after_minutes() { tier.multiplier <= best }
    }
  }

  var best: Multiplier? = none
  for tier in tiers {
    if worked < tier.after_minutes() { continue }
    if best is some(so_far) and so_far >= tier.multiplier { continue }
    best = tier.multiplier
  }

  best
}

// The higher multiplier wins, and `so_far` wins a tie.
fn higher(so_far: Overtime?, rule: Rule, offered: Multiplier?) -> Overtime? {
  multiplier = offered else return so_far
  if so_far is some(kept) and kept.multiplier >= multiplier { return so_far }
  Overtime { rule, multiplier }
}

// Returns the first day whose work can change the overtime on `day` or after it.
pub fn Thresholds.looks_back_to(self, day: Day) -> Int {
  week = week_of(day, @week_starts)
  counts_from = if @weekly.is_empty() { day } else { week }
  streak = @consecutive else return counts_from
  if streak.resets_each_week { week } else { counts_from - streak.after_days }
}

// Whether the consecutive-day tiers apply on `day`, after unbroken work from `run_start` on.
fn Thresholds.is_streak_day(self, day: Day, run_start: Day) -> Bool {
  streak = @consecutive else return false
  first = if streak.resets_each_week {
    max(run_start, week_of(day, @week_starts))
  } else {
    run_start
  }

  day - first >= streak.after_days
}

// Decides one minute, from the minutes before it that count toward its day and its week.
fn Thresholds.decide(self, in_day: Int, in_week: Int, is_streak_day: Bool) -> Overtime? {
  var best: Overtime? = none
  if is_streak_day and @consecutive is some(streak) {
    best = higher(best, :consecutive, multiplier_after(streak.tiers, in_day))
  }

  best = higher(best, :daily, multiplier_after(@daily, in_day))
  higher(best, :weekly, multiplier_after(@weekly, in_week))
}

pub fn counts_toward_week(overtime: Overtime?) -> Bool {
  paid = overtime else return true
  paid.rule is :weekly
}

spec fn worked_in_day(minutes: [Minute], day: Int) -> Int {
  minutes.count(minute => minute.day == day)
}

// The minutes of a workweek that haven't been paid as daily or consecutive-day overtime.
spec fn counted_in_week(minutes: [Minute], week_starts: Weekday, week: Int) -> Int {
  minutes.count(minute => {
    week_of(minute.day, week_starts) == week
      and not (minute.overtime is some(paid) and paid.rule is :daily | :consecutive)
  })
}

// Whether there was work on each of the days that have to come before `day`.
spec fn ends_streak(thresholds: Thresholds, minutes: [Minute], day: Day) -> Bool {
  streak = thresholds.consecutive else return false
  first = day - streak.after_days
  if streak.resets_each_week and first < week_of(day, thresholds.week_starts) { return false }
  every earlier in first..day { worked_in_day(minutes, earlier) > 0 }
}

// Whether `minute` got what the rules give it, after the minutes in `earlier`.
spec fn follows_rules(thresholds: Thresholds, earlier: [Minute], minute: Minute) -> Bool {
  week = week_of(minute.day, thresholds.week_starts)
  minute.overtime == thresholds.decide(
    worked_in_day(earlier, minute.day),
    counted_in_week(earlier, thresholds.week_starts, week),
    ends_streak(thresholds, earlier, minute.day),
  )
}

// Whether one person's minutes are in order, and each got what the rules give it.
pub spec fn is_classified(thresholds: Thresholds, minutes: [Minute]) -> Bool {
  opaque
  minutes.size <= Int.max_value()
    and (every at in 0..minutes.size {
      every before in 0..at { minutes[before].day <= minutes[at].day }
    })
    and every at, minute in minutes { follows_rules(thresholds, minutes[..at], minute) }
}

// `days` has the workday of each minute that one person worked, in the order that they were worked.
pub fn classify(thresholds: Thresholds, days: [Day]) -> List<Minute> {
  require days.is_sorted()

  claim result.size == days.size
  claim every at, minute in result { minute.day == days[at] }
  claim every at, minute in result { follows_rules(thresholds, result[..at], minute) }
  claim is_classified(thresholds, result)

  week_starts = thresholds.week_starts
  var minutes = List<Minute>(), in_day = 0, in_week = 0
  var today = days.first() else return []
  var run_start = today
  for at, day in days {
    invariant minutes.size == at and today == days[max(at - 1, 0)]
    invariant every done, minute in minutes { minute.day == days[done] and minute.day <= today }
    invariant in_day == worked_in_day(minutes, today)
    invariant in_week == counted_in_week(minutes, week_starts, week_of(today, week_starts))
    invariant run_start <= today and worked_in_day(minutes, run_start - 1) == 0
    invariant every earlier in run_start..today { worked_in_day(minutes, earlier) > 0 }
    invariant at == 0 or in_day > 0
    invariant every done, minute in minutes { follows_rules(thresholds, minutes[..done], minute) }

    if day != today { in_day = 0 }
    if day > today + 1 { run_start = day }
    if week_of(day, week_starts) != week_of(today, week_starts) { in_week = 0 }
    today = day

    is_streak_day = thresholds.is_streak_day(day, run_start)
    prove is_streak_day == ends_streak(thresholds, minutes, day)
    minute = Minute { day, overtime: thresholds.decide(in_day, in_week, is_streak_day) }
    in_day += 1
    if counts_toward_week(minute.overtime) { in_week += 1 }
    minutes.push(minute)
  }

  minutes
}

// Whether `rule` has a tier with this multiplier that the work in `earlier` has passed.
spec fn is_due(thresholds: Thresholds, earlier: [Minute], day: Day, due: Overtime) -> Bool {
  week_starts = thresholds.week_starts
  match due.rule {
    :daily => has_passed(thresholds.daily, due.multiplier, worked_in_day(earlier, day))
    :weekly => {
      counted = counted_in_week(earlier, week_starts, week_of(day, week_starts))
      has_passed(thresholds.weekly, due.multiplier, counted)
    }
    :consecutive => {
      thresholds.consecutive is some(streak)
        and ends_streak(thresholds, earlier, day)
        and has_passed(streak.tiers, due.multiplier, worked_in_day(earlier, day))
    }
  }
}

spec fn has_passed(tiers: [Tier], multiplier: Multiplier, minutes: Int) -> Bool {
  any tier in tiers {
    tier.multiplier == multiplier and minutes * 100 >= tier.after_hours.units * 60
  }
}

// The two harms, stated without `decide`: overtime that wasn't earned, and overtime that was earned
// and not given.
pub proof fn overtime_is_fair(thresholds: Thresholds, minutes: [Minute], at: Int, due: Overtime) {
  require is_classified(thresholds, minutes), 0 <= at < minutes.size

  spec day = minutes[at].day
  claim if minutes[at].overtime is some(paid) { is_due(thresholds, minutes[..at], day, paid) }
  claim if is_due(thresholds, minutes[..at], day, due) {
    minutes[at].overtime is some(paid) and paid.multiplier >= due.multiplier
  }

  // A tie decides whether the minute counts toward the week.
  claim if is_due(thresholds, minutes[..at], day, due)
      and minutes[at].overtime is some(paid)
      and paid.multiplier == due.multiplier {
    paid.rule == due.rule or paid.rule is :consecutive or due.rule is :weekly
  }
}

// The harm of a rule that can never apply. Whatever the streak, someone who has worked on all of
// the days that it asks for reaches it on a workweek's last day.
pub proof fn every_streak_can_happen(thresholds: Thresholds, minutes: [Minute], day: Day) {
  require day == week_of(day, thresholds.week_starts) + 6

  claim if thresholds.consecutive is some(streak)
      and every earlier in day - streak.after_days..day { worked_in_day(minutes, earlier) > 0 } {
    ends_streak(thresholds, minutes, day)
  }
}

// The minutes from day `first` to day `last`.
pub spec fn between(minutes: [Minute], first: Int, last: Int) -> [Minute] {
  minutes.filter(minute => first <= minute.day <= last)
}

// A period's minutes get the same overtime from all of a person's work as they do from just the
// work on `days`, if those reach from `looks_back_to` to the period's end.
pub proof fn looks_back_far_enough(
  thresholds: Thresholds,
  period: Period,
  days: Period,
  all: [Minute],
  kept: [Minute],
) {
  spec counted = between(all, days.first, days.last)

  require days.first <= thresholds.looks_back_to(period.first), period.last <= days.last
  require kept.map(minute => minute.day) == counted.map(minute => minute.day)
  require is_classified(thresholds, all), is_classified(thresholds, kept)

  claim between(kept, period.first, period.last) == between(all, period.first, period.last)

  all_agree(thresholds, period, days, all, kept)
  narrower(all, exact_from(thresholds, period.first), days.last, period)
  narrower(kept, exact_from(thresholds, period.first), days.last, period)
}
