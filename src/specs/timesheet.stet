// The terms in which a timesheet's claims are stated. None of this runs.
part of timesheet

// How many of the shift's minutes are on the workdays from `first` to `last`.
pub spec fn minutes_in(shift: Shift, calendar: Calendar, first: Int, last: Int) -> Int {
  range_list(shift.start, shift.end).count(instant => calendar.falls_in(instant, first, last))
}

// The first and last days that count toward the period. An average needs whole workweeks.
pub spec fn first_counted(rules: Rules, period: Period) -> Int {
  for_thresholds = rules.thresholds.looks_back_to(period.first)
  if rules.overtime_rate is :own { return for_thresholds }
  min(for_thresholds, week_of(period.first, rules.thresholds.week_starts))
}

pub spec fn last_counted(rules: Rules, period: Period) -> Int {
  if rules.overtime_rate is :own { return period.last }
  week_of(period.last, rules.thresholds.week_starts) + 6
}

pub spec fn is_to_hold(own: [Shift], calendar: Calendar, days: Period, shift: Shift) -> Bool {
  is_overlapping(own, shift) and minutes_in(shift, calendar, days.first, days.last) > 0
}

// Whether `held` has every shift that overlaps another and has time on `days`, and no other.
pub spec fn holds_overlaps(own: [Shift], calendar: Calendar, days: Period, held: [Held]) -> Bool {
  (every shift in own {
    if is_to_hold(own, calendar, days, shift) { held.any(each => each.shift == shift) }
  })
    and every each in held {
      own.has(each.shift)
        and is_to_hold(own, calendar, days, each.shift)
        and own.any(other => other.line == each.overlaps_line and overlap(each.shift, other))
    }
}

// A way to pick out some of a person's time: that on a range of workdays, in one department or all.
pub data Scope { days: Period, department: Text? }

pub spec fn Scope.has_department(self, department: Str) -> Bool {
  @department is none or @department == department
}

pub spec fn Scope.has(self, shift: Shift, day: Day) -> Bool {
  @days.first <= day <= @days.last and @has_department(shift.department)
}

pub spec fn Scope.is_within(self, days: Period) -> Bool {
  days.first <= @days.first and @days.last <= days.last
}

pub spec fn Scope.minutes_of(self, shift: Shift, calendar: Calendar) -> Int {
  if @has_department(shift.department) {
    minutes_in(shift, calendar, @days.first, @days.last)
  } else {
    0
  }
}

// The minutes in `scope` of a person's shifts, apart from those that overlap.
pub spec fn payable_minutes(own: [Shift], calendar: Calendar, scope: Scope) -> Int {
  own.sum(shift => if is_overlapping(own, shift) { 0 } else { scope.minutes_of(shift, calendar) })
}

pub spec fn count_stretches(stretches: [Stretch], scope: Scope) -> Int {
  stretches.sum(stretch => if scope.has(stretch.shift, stretch.day) { stretch.minutes } else { 0 })
}

// Whether the stretches have just as many minutes as the shifts that overlap no other, on any of
// `days` and in any department.
pub spec fn counts_minutes(
  own: [Shift],
  calendar: Calendar,
  days: Period,
  stretches: [Stretch],
) -> Bool {
  every scope: Scope {
    if scope.is_within(days) {
      count_stretches(stretches, scope) == payable_minutes(own, calendar, scope)
    }
  }
}

pub spec fn Stretch.each_minute(self) -> [Minute] {
  range_list(0, @minutes).map(_ => Minute { day: @day, overtime: @overtime })
}

// The stretches, taken apart into minutes again.
pub spec fn each_minute(stretches: [Stretch]) -> [Minute] {
  stretches.flat_map(stretch => stretch.each_minute())
}

// Whether `history` is all of a person's payable work, however early or late, with its overtime.
pub spec fn is_history_of(own: [Shift], rules: Rules, history: [Minute]) -> Bool {
  is_classified(rules.thresholds, history) and every day: Day {
    history.count(minute => minute.day == day)
      == payable_minutes(own, rules.calendar, whole_day(day))
  }
}

pub spec fn whole_day(day: Day) -> Scope {
  Scope { days: Period { first: day, last: day }, department: none }
}

// Whether the period's minutes have the overtime that they'd get from the person's whole history.
pub spec fn follows_history(
  own: [Shift],
  rules: Rules,
  period: Period,
  stretches: [Stretch],
) -> Bool {
  opaque
  every history: List<Minute> {
    if is_history_of(own, rules, history) {
      between(each_minute(stretches), period.first, period.last)
        == between(history, period.first, period.last)
    }
  }
}

// Whether `uplifts` are those of just the premiums whose windows are open at `instant`.
pub spec fn are_premiums_at(
  rules: Rules,
  holidays: Holidays,
  instant: Int,
  uplifts: [Uplift],
) -> Bool {
  opaque
  valid = Instant.of(instant) else return false
  if rules.calendar.wall_at(valid) returns wall {
    return uplifts == rules.premiums
      .filter(premium => premium.is_open(wall, holidays))
      .map(premium => premium.uplift)
  }

  false
}

// Whether the stretch is inside its shift, and each of its minutes has its workday and premiums.
pub spec fn Stretch.is_as_worked(self, rules: Rules, holidays: Holidays) -> Bool {
  @shift.start <= @start < @start + @minutes <= @shift.end
    and every instant in @start..@start + @minutes {
      rules.calendar.falls_in(instant, @day, @day)
        and are_premiums_at(rules, holidays, instant, @premiums)
    }
}

// Whether the stretches follow one another in time, so that no minute is in two of them.
pub spec fn are_in_order(stretches: [Stretch]) -> Bool {
  every at in 1..stretches.size {
    stretches[at - 1].start + stretches[at - 1].minutes <= stretches[at].start
  }
}

// All that `build` claims. `days` are the period and the other days that count toward it.
pub spec fn Timesheet.is_right(
  self,
  own: [Shift],
  rules: Rules,
  holidays: Holidays,
  period: Period,
) -> Bool {
  opaque
  if counted_days(rules, period) returns days {
    return holds_overlaps(own, rules.calendar, days, @held)
      and counts_minutes(own, rules.calendar, days, @stretches)
      and is_classified(rules.thresholds, each_minute(@stretches))
      and follows_history(own, rules, period, @stretches)
      and are_in_order(@stretches)
      and every stretch in @stretches {
        own.has(stretch.shift)
          and not is_overlapping(own, stretch.shift)
          and stretch.is_as_worked(rules, holidays)
      }
  }

  false
}
