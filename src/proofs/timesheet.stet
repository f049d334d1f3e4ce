// The steps between one person's shifts and their timesheet.
part of timesheet

spec fn count_worked(worked: [Worked], payable: [Shift], scope: Scope) -> Int {
  worked.count(
    minute => minute.shift < payable.size and scope.has(payable[minute.shift], minute.day)
  )
}

spec fn minutes_between(start: Int, end: Int, calendar: Calendar, days: Period) -> Int {
  range_list(start, end).count(instant => calendar.falls_in(instant, days.first, days.last))
}

proof fn all_are_near(shift: Shift, calendar: Calendar, days: Period, within: Period) {
  require days.first <= within.first, within.last <= days.last

  spec near = days.near(shift.start, shift.end)
  claim minutes_in(shift, calendar, within.first, within.last)
    == minutes_between(near.0, near.1, calendar, within)
}

proof fn order_is_ignored(own: [Shift], sorted: [Shift], calendar: Calendar, scope: Scope) {
  require is_permutation(sorted, own)

  claim sorted
      .filter(shift => not is_overlapping(sorted, shift))
      .sum(shift => scope.minutes_of(shift, calendar))
    == payable_minutes(own, calendar, scope)

  prove every shift in sorted { is_overlapping(sorted, shift) == is_overlapping(own, shift) }

  filter_sum(
    sorted,
    shift => not is_overlapping(sorted, shift),
    shift => scope.minutes_of(shift, calendar),
  )
  permutation_sum(sorted, own, shift => if is_overlapping(own, shift) {
    0
  } else {
    scope.minutes_of(shift, calendar)
  })
}
