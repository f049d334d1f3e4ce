// Why the days that `looks_back_to` leaves out can't change a period's overtime.
part of overtime

// The first day that's classified as it would be with all of the history. Weekly overtime needs the
// whole of its week to be right, and the days before this are there only to show a streak.
spec fn exact_from(thresholds: Thresholds, first: Day) -> Int {
  if thresholds.weekly.size == 0 { first } else { week_of(first, thresholds.week_starts) }
}

// Whether `kept` has the same workdays as the minutes of `all` from day `first` to day `last`.
spec fn has_days_of(kept: [Minute], all: [Minute], first: Int, last: Int) -> Bool {
  kept.map(minute => minute.day) == between(all, first, last).map(minute => minute.day)
}

proof fn same_day_count(all: [Minute], kept: [Minute], first: Int, last: Int, day: Int) {
  require has_days_of(kept, all, first, last), first <= day <= last

  claim worked_in_day(kept, day) == worked_in_day(all, day)

  prove worked_in_day(all, day)
    == between(all, first, last).map(minute => minute.day).count(each => each == day)
}

proof fn week_is_between(
  minutes: [Minute],
  week_starts: Weekday,
  week: Int,
  first: Int,
  last: Int,
) {
  require first <= week, every minute in minutes { minute.day <= last }

  claim counted_in_week(minutes, week_starts, week)
    == counted_in_week(between(minutes, first, last), week_starts, week)
}

proof fn later_week(early: Day, late: Day, week_starts: Weekday) {
  require week_of(early, week_starts) <= late

  claim week_of(early, week_starts) <= week_of(late, week_starts)
}

// If the minutes so far agree, so does the next.
proof fn next_agrees(
  thresholds: Thresholds,
  period: Period,
  days: Period,
  all: [Minute],
  kept: [Minute],
  in_all: Minute,
  in_kept: Minute,
) {
  spec exact = exact_from(thresholds, period.first)

  require days.first <= thresholds.looks_back_to(period.first)
  require has_days_of(kept, all, days.first, days.last)
  require between(kept, exact, days.last) == between(all, exact, days.last)
  require every minute in all { minute.day <= days.last }
  require every minute in kept { minute.day <= days.last }
  require follows_rules(thresholds, all, in_all), follows_rules(thresholds, kept, in_kept)
  require in_all.day == in_kept.day, exact <= in_all.day <= days.last

  claim in_all == in_kept

  spec day = in_all.day
  spec week_starts = thresholds.week_starts
  spec week = week_of(day, week_starts)
  later_week(period.first, day, week_starts)
  same_day_count(all, kept, days.first, days.last, day)

  // Each day of a streak was kept, so both see the same streak.
  prove every earlier in days.first..day {
    worked_in_day(kept, earlier) == worked_in_day(all, earlier)
  } by {
    same_day_count(all, kept, days.first, days.last, earlier)
  }

  prove ends_streak(thresholds, all, day) == ends_streak(thresholds, kept, day)

  // The week's minutes so far agree, so as many count toward its threshold.
  if thresholds.weekly.size > 0 {
    week_is_between(all, week_starts, week, exact, days.last)
    week_is_between(kept, week_starts, week, exact, days.last)
    prove counted_in_week(all, week_starts, week) == counted_in_week(kept, week_starts, week)
  }
}

// By induction on the last minute, which is either left out of `kept` or is its last too.
proof fn all_agree(
  thresholds: Thresholds,
  period: Period,
  days: Period,
  all: [Minute],
  kept: [Minute],
) {
  decreases all.size

  spec exact = exact_from(thresholds, period.first)

  require days.first <= thresholds.looks_back_to(period.first)
  require is_classified(thresholds, all), is_classified(thresholds, kept)
  require has_days_of(kept, all, days.first, days.last)

  claim between(kept, exact, days.last) == between(all, exact, days.last)

  if all.size == 0 { return }
  spec earlier = all[..all.size - 1]
  spec latest = all[all.size - 1]
  if not (days.first <= latest.day <= days.last) {
    all_agree(thresholds, period, days, earlier, kept)
    return
  }

  spec earlier_kept = kept[..kept.size - 1]
  prove kept[kept.size - 1].day == latest.day
  prove has_days_of(earlier_kept, earlier, days.first, days.last)
  all_agree(thresholds, period, days, earlier, earlier_kept)
  if latest.day >= exact {
    next_agrees(thresholds, period, days, earlier, earlier_kept, latest, kept[kept.size - 1])
  }
}

proof fn narrower(minutes: [Minute], from: Int, to: Int, period: Period) {
  require from <= period.first, period.last <= to

  claim identical(
    between(between(minutes, from, to), period.first, period.last),
    between(minutes, period.first, period.last),
  )
}
