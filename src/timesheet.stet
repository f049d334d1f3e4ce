// Turns one person's shifts into stretches of time in which every minute is classified alike.
import ./calendar { Calendar, Day, Instant, Period, minutes_per_day }
import ./overlaps
import ./overtime { Overtime }
import ./premiums { Holidays }
import ./pricing { Uplift }
import ./rulebook { Rules }
import ./shifts { Shift }

// Consecutive minutes of one shift, with the same workday, overtime and premiums.
pub data Stretch {
  shift: Shift,
  start: Instant,
  minutes: Size,
  day: Day,
  overtime: Overtime?,
  premiums: List<Uplift>,  // These all apply, but they may not all be paid.
}

pub data Held { shift: Shift, overlaps_line: Int }

// It also has the days before the period whose work counts toward the period's overtime.
pub data Timesheet { stretches: List<Stretch>, held: List<Held> }

// A minute of the shift at a position in the person's list.
data Worked { shift: Size, instant: Instant, day: Day }

pub fn touches(shift: Shift, calendar: Calendar, days: Period) -> Bool {
  calendar.workday_at(shift.start) <= days.last and calendar.workday_at(shift.end - 1) >= days.first
}

// The period, and the days before it that matter to it.
pub fn counted_days(rules: Rules, period: Period) -> Period {
  Period { ..period, first: rules.thresholds.looks_back_to(period.first) }
}

fn worked_minutes(payable: [Shift], calendar: Calendar, days: Period) -> List<Worked> {
  // A mistyped year makes a shift of millions of minutes, so only those near `days` are visited. A
  // clock is within a day of UTC, and a workday ends within two days of its date's start.
  near_start = (days.first - 1) * minutes_per_day
  near_end = (days.last + 3) * minutes_per_day

  var worked = List<Worked>()
  for at, shift in payable {
    for instant in max(shift.start, near_start)..min(shift.end, near_end) {
      day = calendar.workday_at(instant)
      if days.has(day) { worked.push(Worked { shift: at, instant, day }) }
    }
  }

  worked
}

fn stretches_of(
  payable: [Shift],
  worked: [Worked],
  rules: Rules,
  holidays: Holidays,
) -> List<Stretch> {
  claim result.sum(stretch => stretch.minutes) == worked.size

  classified = overtime.classify(rules.thresholds, worked.map(minute => minute.day))
  var stretches = List<Stretch>()
  for at, minute in worked {
    Worked { shift, instant, day } = minute
    overtime = classified[at].overtime
    wall = rules.calendar.wall_at(instant)
    premiums = rules.premiums.filter_map(premium => {
      if premium.applies(wall, holidays) { premium.uplift } else { none }
    })

    if at > 0 and worked[at - 1].shift == shift {
      edit last = stretches[stretches.size - 1]
      if last.day == day and last.overtime == overtime and last.premiums == premiums {
        last.minutes += 1
        continue
      }
    }

    stretches.push(Stretch {
      shift: payable[shift],
      start: instant,
      minutes: 1,
      day,
      overtime,
      premiums,
    })
  }

  stretches
}

pub fn build(own: [Shift], rules: Rules, holidays: Holidays, period: Period) -> Timesheet {
  days = counted_days(rules, period)
  sorted = own.sorted_by(shift => shift.start)
  var payable = List<Shift>(), held = List<Held>()
  for at, overlap in overlaps.find(sorted) {
    shift = sorted[at]
    if not touches(shift, rules.calendar, days) { continue }
    if overlap is some(other) {
      held.push(Held { shift, overlaps_line: sorted[other].line })
    } else {
      payable.push(shift)
    }
  }

  worked = worked_minutes(payable, rules.calendar, days)
  Timesheet { stretches: stretches_of(payable, worked, rules, holidays), held }
}
