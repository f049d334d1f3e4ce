// The steps between one person's shifts and their timesheet.
part of timesheet

spec fn count_worked(worked: [Worked], payable: [Shift], scope: Scope) -> Int {
  worked.count(
    minute => minute.shift < payable.size and scope.has(payable[minute.shift], minute.day)
  )
}

spec fn minutes_between(start: Int, end: Int, calendar: Calendar, days: Period) -> Int {
  range_list(start, end).count(instant => calendar.falls_in(instant, days.first, days.last))
}

proof fn all_are_near(shift: Shift, calendar: Calendar, days: Period, within: Period) {
  require days.first <= within.first, within.last <= days.last

  spec near = days.near(shift.start, shift.end)
  claim minutes_in(shift, calendar, within.first, within.last)
    == minutes_between(near.0, near.1, calendar, within)
}

proof fn order_is_ignored(own: [Shift], sorted: [Shift], calendar: Calendar, scope: Scope) {
  require is_permutation(sorted, own)

  claim sorted
      .filter(shift => not is_overlapping(sorted, shift))
      .sum(shift => scope.minutes_of(shift, calendar))
    == payable_minutes(own, calendar, scope)

  prove every shift in sorted { is_overlapping(sorted, shift) == is_overlapping(own, shift) }

  permutation_sum(sorted, own, shift => if is_overlapping(own, shift) {
    0
  } else {
    scope.minutes_of(shift, calendar)
  })
}

proof fn stretch_grows(before: [Stretch], after: [Stretch], minute: Minute) {
  require before.size > 0, after.size == before.size

  spec at = before.size - 1

  require identical(after[..at], before[..at]), after[at].minutes == before[at].minutes + 1
  require before[at].day == minute.day and before[at].overtime == minute.overtime
  require after[at].day == minute.day and after[at].overtime == minute.overtime

  claim identical(each_minute(after), each_minute(before) + [minute])

  flat_map_join(before[..at], [before[at]], stretch => stretch.each_minute())
  flat_map_join(after[..at], [after[at]], stretch => stretch.each_minute())
}

proof fn stretch_begins(before: [Stretch], stretch: Stretch, minute: Minute) {
  require stretch.minutes == 1 and stretch.day == minute.day and stretch.overtime == minute.overtime

  claim identical(each_minute(before + [stretch]), each_minute(before) + [minute])
}

proof fn day_count(stretches: [Stretch], day: Day) {
  decreases stretches.size
  claim each_minute(stretches).count(minute => minute.day == day)
    == count_stretches(stretches, whole_day(day))

  if stretches.last() is some(last) {
    spec earlier = stretches[..stretches.size - 1]
    day_count(earlier, day)
  }
}

// Two lists of minutes that are in order, with as many on each day, have the same days.
proof fn same_days(a: [Minute], b: [Minute]) {
  require every at in 1..a.size { a[at - 1].day <= a[at].day }
  require every at in 1..b.size { b[at - 1].day <= b[at].day }
  require every day: Day {
    a.count(minute => minute.day == day) == b.count(minute => minute.day == day)
  }

  claim a.map(minute => minute.day) == b.map(minute => minute.day)

  spec a_days = a.map(minute => minute.day)
  spec b_days = b.map(minute => minute.day)

  permutation_sorted(a_days, b_days, (early, late) => early < late)
}

proof fn has_counted_days(
  own: [Shift],
  rules: Rules,
  days: Period,
  stretches: [Stretch],
  history: [Minute],
) {
  require is_history_of(own, rules, history),
    is_classified(rules.thresholds, each_minute(stretches))
  require counts_minutes(own, rules.calendar, days, stretches)
  require every stretch in stretches { days.has(stretch.day) }

  spec kept = each_minute(stretches)
  spec counted = between(history, days.first, days.last)
  claim kept.map(minute => minute.day) == counted.map(minute => minute.day)

  prove every day: Day {
    kept.count(minute => minute.day == day) == counted.count(minute => minute.day == day)
  } by {
    day_count(stretches, day)
  }

  same_days(kept, counted)
}

proof fn no_history_is_missed(
  own: [Shift],
  rules: Rules,
  period: Period,
  days: Period,
  stretches: [Stretch],
) {
  require days.first <= rules.thresholds.looks_back_to(period.first), period.last <= days.last
  require is_classified(rules.thresholds, each_minute(stretches))
  require counts_minutes(own, rules.calendar, days, stretches)
  require every stretch in stretches { days.has(stretch.day) }

  claim follows_history(own, rules, period, stretches)

  prove every history: List<Minute> {
    if is_history_of(own, rules, history) {
      between(each_minute(stretches), period.first, period.last)
        == between(history, period.first, period.last)
    }
  } by {
    has_counted_days(own, rules, days, stretches, history)
    overtime.looks_back_far_enough(rules.thresholds, period, days, history, each_minute(stretches))
  }
}

spec fn are_apart(payable: [Shift]) -> Bool {
  every at in 1..payable.size { payable[at - 1].end <= payable[at].start }
}

// Whether each is a minute of its shift and is on its workday, and they're in order of time.
spec fn are_as_worked(worked: [Worked], payable: [Shift], calendar: Calendar) -> Bool {
  (every minute in worked {
    minute.shift < payable.size
      and payable[minute.shift].start <= minute.instant < payable[minute.shift].end
      and calendar.falls_in(minute.instant, minute.day, minute.day)
  }) and every at in 1..worked.size { worked[at - 1].instant < worked[at].instant }
}

spec fn are_before(worked: [Worked], instant: Int) -> Bool {
  worked.size == 0 or worked[worked.size - 1].instant < instant
}

// Among the first `count` shifts, each that overlaps no other ends before the later ones start.
proof fn payable_are_apart(own: [Shift], count: Int) {
  decreases count
  require 0 <= count <= own.size,
    every at in 0..own.size {
      every before in 0..at { own[before].start <= own[at].start }
    }

  spec payable = own[..count].filter(shift => not is_overlapping(own, shift))
  claim are_apart(payable)
  claim payable.size == 0
    or every at in count..own.size { payable[payable.size - 1].end <= own[at].start }

  if count == 0 { return }
  payable_are_apart(own, count - 1)
}
