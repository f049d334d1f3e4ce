// Turns one person's shifts into stretches of time in which every minute is classified alike.
import ./calendar { Calendar, Day, Instant, Period, week_of }
import ./overlaps { is_overlapping, overlap }
import ./overtime { Minute, Overtime, between, is_classified }
import ./premiums { Holidays }
import ./pricing { Uplift }
import ./rulebook { Rules }
import ./shifts { Shift }

part specs/timesheet, proofs/timesheet

// Consecutive minutes of one shift, with the same workday, overtime and premiums.
pub data Stretch {
  shift: Shift,
  start: Instant,
  minutes: Size,
  day: Day,
  overtime: Overtime?,
  premiums: List<Uplift>,  // These all apply, but they may not all be paid.
}

pub data Held { shift: Shift, overlaps_line: Int }

// It also has the days outside the period whose work counts toward the period's overtime.
pub data Timesheet { stretches: List<Stretch>, held: List<Held> }

// A minute of the shift at a position in the person's list.
data Worked { shift: Size, instant: Instant, day: Day }

pub fn touches(shift: Shift, calendar: Calendar, days: Period) -> Bool {
  claim result == (minutes_in(shift, calendar, days.first, days.last) > 0)

  (start, end) = days.near(shift.start, shift.end)
  for instant in start..end {
    if days.has(calendar.workday_at(instant)) {
      prove calendar.falls_in(
        range_list(shift.start, shift.end)[instant - shift.start],
        days.first,
        days.last,
      )
      return true
    }
  }

  false
}

// The days whose rates and premiums can change the period's pay.
pub fn paid_or_averaged_days(rules: Rules, period: Period) -> Period {
  week_starts = rules.thresholds.week_starts
  match rules.overtime_rate {
    :own => period
    :weighted_average => Period {
      first: week_of(period.first, week_starts),
      last: week_of(period.last, week_starts) + 6,
    }
  }
}

// The period, and the days around it that matter to it.
pub fn counted_days(rules: Rules, period: Period) -> Period {
  claim result.first == first_counted(rules, period) and result.last == last_counted(rules, period)
  claim result.first <= period.first and period.last <= result.last

  priced = paid_or_averaged_days(rules, period)
  Period { ..priced, first: min(priced.first, rules.thresholds.looks_back_to(period.first)) }
}

// Adds the minutes on `days` of the shift at `at`.
fn add_minutes(
  edit worked: List<Worked>,
  payable: [Shift],
  at: Size,
  calendar: Calendar,
  days: Period,
) {
  require at < payable.size
  proved require are_as_worked(worked, payable, calendar)
  proved require are_before(worked, payable[at].start)

  claim are_as_worked(worked, payable, calendar) and are_before(worked, payable[at].end)
  claim if (old worked).all(minute => days.has(minute.day)) {
    worked.all(minute => days.has(minute.day))
  }

  claim every scope: Scope {
    if scope.is_within(days) {
      count_worked(worked, payable, scope)
        == count_worked(old worked, payable, scope) + scope.minutes_of(payable[at], calendar)
    }
  }

  shift = payable[at]
  (start, end) = days.near(shift.start, shift.end)
  prove every scope: Scope {
    if scope.is_within(days) {
      minutes_in(shift, calendar, scope.days.first, scope.days.last)
        == minutes_between(start, end, calendar, scope.days)
    }
  } by {
    all_are_near(shift, calendar, days, scope.days)
  }

  for instant in start..end {
    invariant are_as_worked(worked, payable, calendar)
      and are_before(worked, min(instant, shift.end))
    invariant every scope: Scope {
      if scope.is_within(days) {
        count_worked(worked, payable, scope)
          == count_worked(old worked, payable, scope)
            + if scope.has_department(shift.department) {
              minutes_between(start, instant, calendar, scope.days)
            } else {
              0
            }
      }
    }

    day = calendar.workday_at(instant)
    if days.has(day) { worked.push(Worked { shift: at, instant, day }) }
  }
}

fn worked_minutes(payable: [Shift], calendar: Calendar, days: Period) -> List<Worked> {
  proved require are_apart(payable)

  claim are_as_worked(result, payable, calendar)
  claim every minute in result { days.has(minute.day) }
  claim every scope: Scope {
    if scope.is_within(days) {
      count_worked(result, payable, scope)
        == payable.sum(shift => scope.minutes_of(shift, calendar))
    }
  }

  var worked = List<Worked>()
  for at in 0..payable.size {
    invariant if at == 0 { worked.size == 0 } else { are_before(worked, payable[at - 1].end) }

    add_minutes(edit worked, payable, at, calendar, days)
  }

  worked
}

fn premiums_at(rules: Rules, holidays: Holidays, instant: Instant) -> List<Uplift> {
  claim are_premiums_at(rules, holidays, instant, result)

  wall = rules.calendar.wall_at(instant)
  rules.premiums.filter_map(premium => {
    if premium.applies(wall, holidays) { premium.uplift } else { none }
  })
}

fn stretches_of(
  payable: [Shift],
  worked: [Worked],
  rules: Rules,
  holidays: Holidays,
) -> List<Stretch> {
  proved require are_as_worked(worked, payable, rules.calendar)

  claim are_in_order(result)
  claim every stretch in result {
    payable.has(stretch.shift) and stretch.is_as_worked(rules, holidays)
  }

  claim result.sum(stretch => stretch.minutes) == worked.size
  claim every scope: Scope {
    count_stretches(result, scope) == count_worked(worked, payable, scope)
  }

  claim is_classified(rules.thresholds, each_minute(result))
  claim every stretch in result { worked.any(minute => minute.day == stretch.day) }

  classified = overtime.classify(rules.thresholds, worked.map(minute => minute.day))
  var stretches = List<Stretch>()
  for at, minute in worked {
    invariant at == 0
      or (stretches.size > 0
        and worked[at - 1].shift < payable.size
        and identical(stretches[stretches.size - 1].shift, payable[worked[at - 1].shift]))
    invariant every scope: Scope {
      count_stretches(stretches, scope) == count_worked(worked[..at], payable, scope)
    }

    invariant if at == 0 {
      stretches.size == 0
    } else {
      stretches[stretches.size - 1].start + stretches[stretches.size - 1].minutes
        == worked[at - 1].instant + 1
    }

    invariant are_in_order(stretches)
    invariant every stretch in stretches {
      payable.has(stretch.shift) and stretch.is_as_worked(rules, holidays)
    }

    invariant identical(each_minute(stretches), classified[..at])

    spec before = stretches
    Worked { shift, instant, day } = minute
    overtime = classified[at].overtime
    premiums = premiums_at(rules, holidays, instant)

    if at > 0 and worked[at - 1].shift == shift and worked[at - 1].instant + 1 == instant {
      edit last = stretches[stretches.size - 1]
      if last.day == day and last.overtime == overtime and last.premiums == premiums {
        last.minutes += 1
        proof stretch_grows(before, stretches, classified[at])
        continue
      }
    }

    stretches.push(Stretch {
      shift: payable[shift],
      start: instant,
      minutes: 1,
      day,
      overtime,
      premiums,
    })

    proof stretch_begins(before, stretches[before.size], classified[at])
  }

  stretches
}

// Returns the shifts that overlap no other, and those that are held. `own` is in order of starts.
fn hold_overlaps(own: [Shift], calendar: Calendar, days: Period) -> (List<Shift>, List<Held>) {
  claim identical(result.0, own.filter(shift => not is_overlapping(own, shift)))
  claim holds_overlaps(own, calendar, days, result.1)

  var payable = List<Shift>(), held = List<Held>()
  for at, found in overlaps.find(own) {
    invariant every done in own[..at] {
      if is_to_hold(own, calendar, days, done) { held.any(each => each.shift == done) }
    }

    shift = own[at]
    if found is some(other) {
      if touches(shift, calendar, days) {
        held.push(Held { shift, overlaps_line: own[other].line })
      }
    } else {
      payable.push(shift)
    }
  }

  (payable, held)
}

pub fn build(own: [Shift], rules: Rules, holidays: Holidays, period: Period) -> Timesheet {
  claim result.is_right(own, rules, holidays, period)

  days = counted_days(rules, period)
  sorted = own.sorted_by(shift => shift.start)
  prove every shift: Shift { is_overlapping(sorted, shift) == is_overlapping(own, shift) }
  (payable, held) = hold_overlaps(sorted, rules.calendar, days)
  prove every scope: Scope {
    payable.sum(shift => scope.minutes_of(shift, rules.calendar))
      == payable_minutes(own, rules.calendar, scope)
  } by {
    order_is_ignored(own, sorted, rules.calendar, scope)
  }

  proof payable_are_apart(sorted, sorted.size)
  worked = worked_minutes(payable, rules.calendar, days)
  stretches = stretches_of(payable, worked, rules, holidays)
  proof no_history_is_missed(own, rules, period, days, stretches)
  Timesheet { stretches, held }
}
