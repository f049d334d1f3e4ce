// The employer's workdays and workweeks.

// Days since 1 January 1970. The range has room to spare around the years 0 to 9999.
pub type Day = Int where -4_000_000 <= it <= 4_000_000

pub type Weekday = monday | tuesday | wednesday | thursday | friday | saturday | sunday

// Returns the first day of the workweek that `day` is in.
pub fn week_of(day: Day, week_starts: Weekday) -> Int {
  claim result <= day < result + 7

  // Day 0 was a Thursday.
  day - (day + Int(Weekday.thursday) - Int(week_starts)).floor_mod(7)
}

// Day 4 is Monday 5 January 1970.
test week_of {
  4, :monday  => 4
  10, :monday => 4
  3, :monday  => -3
  4, :sunday  => 3
  -5, :sunday => -11
}
