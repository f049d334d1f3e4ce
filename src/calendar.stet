// The employer's clock, workdays and workweeks.
import time
import zone

pub const minutes_per_day = 1440

// Days since 1 January 1970. The range has room to spare around the years 0 to 9999.
pub type Day = Int where -4_000_000 <= it <= 4_000_000

// Minutes since 1970 began in UTC. Time worked is the difference between two of these.
pub type Instant = Int where -5_000_000_000 <= it <= 5_000_000_000

// Minutes since 1970 began on the local clock, which jumps when the clocks change.
pub type Wall = Int where -5_100_000_000 <= it <= 5_100_000_000

pub type MinuteOfDay = Int where 0 <= it < minutes_per_day

// How many minutes the local clock is ahead of UTC. No time zone has been as much as a day from it.
type UtcOffset = Int where -minutes_per_day < it < minutes_per_day

pub type Weekday = monday | tuesday | wednesday | thursday | friday | saturday | sunday

// Returns the first day of the workweek that `day` is in.
pub fn week_of(day: Day, week_starts: Weekday) -> Int {
  claim result <= day < result + 7
  claim (result - 4).floor_mod(7) == Int(week_starts)  // Day 4 was a Monday.

  // Day 0 was a Thursday.
  day - (day + Int(Weekday.thursday) - Int(week_starts)).floor_mod(7)
}

// A range of workdays that includes both ends.
pub data Period { first: Day, last: Day } where first <= last

pub fn Period.has(self, day: Day) -> Bool { @first <= day <= @last }

pub fn Period.text(self) -> Text { "{date_of(@first)} to {date_of(@last)}" }

pub fn date_of(day: Day) -> time.Date { time.date(Moment.from_seconds(day * 86_400)) }

pub data Calendar { zone: zone.Zone, day_starts: MinuteOfDay }

pub table TimeProblem | message: Str {
  malformed           | "isn't a date and time such as 2027-01-04 22:30"
  has_seconds         | "isn't a whole minute"
  skipped             | "never happened, since the clocks went forward"
  repeated            | "happened twice, since the clocks went back, so add its UTC offset, as in 01:30-08:00"
  wrong_offset        | "has an offset that's neither Z, +00:00 nor the time zone's at that time"
}

fn moment_of(instant: Instant) -> Moment { Moment.from_seconds(instant * 60) }

pub fn Calendar.wall_at(self, instant: Instant) -> Wall {
  offset: UtcOffset = @zone.offset_at(moment_of(instant)).seconds.floor_div(60)
  instant + offset
}

// A workday has the date on which it starts.
pub fn Calendar.workday_at(self, instant: Instant) -> Day {
  claim (result - 1) * minutes_per_day <= instant < (result + 3) * minutes_per_day

  var wall = @wall_at(instant)

  // Setting the clocks back doesn't return to a workday that has ended. They can't go back by two
  // days, so an older change needs no look.
  if @zone.previous_change(moment_of(instant) + 1s) is some(change) {
    before = change.seconds().ceil_div(60) - 1
    if instant - before < 2 * minutes_per_day { wall = max(wall, @wall_at(before)) }
  }

  (wall - @day_starts).floor_div(minutes_per_day)
}

// Whether the minute at `instant` belongs to one of the workdays from `first` to `last`.
pub spec fn Calendar.falls_in(self, instant: Int, first: Int, last: Int) -> Bool {
  claim if result {
    (first - 1) * minutes_per_day <= instant < (last + 3) * minutes_per_day
  }

  valid = Instant.of(instant) else return false
  if @workday_at(valid) returns day { return first <= day <= last }
  false
}

// The instants from `start` up to `end` that could be on one of these workdays. A mistyped year
// makes a shift of millions of minutes, which aren't all worth a visit.
pub fn Period.near(self, start: Instant, end: Instant) -> (Int, Int) {
  (max(start, (@first - 1) * minutes_per_day), min(end, (@last + 3) * minutes_per_day))
}

// Reads a local time such as 2027-01-04 22:30, which may end with an offset from UTC.
pub fn Calendar.read_time(self, text: Str) -> Instant {
  // The parser would take a bare date as midnight.
  if text.get(13) != ':' { fail TimeProblem.malformed }
  parsed = zone.parse_iso8601(text) else fail TimeProblem.malformed
  clock = parsed.local_time().time
  if clock.second != 0 or clock.ms != 0 { fail TimeProblem.has_seconds }

  moment = match parsed.moment_in(@zone) {
    :unique(only) => only
    :ambiguous(_, _) => fail TimeProblem.repeated
    :skipped(_, _) => fail TimeProblem.skipped
  }

  // Otherwise 09:00-17:00 would pass for a time with an offset, and 16:00-00:00 for one in UTC.
  is_utc = parsed.offset == 0 and not text[13..].contains("-00")
  if parsed.offset is some(offset) and not is_utc and offset != @zone.offset_at(moment).seconds {
    fail TimeProblem.wrong_offset
  }

  moment.seconds().ceil_div(60)
}

// A time that the clocks repeated has its offset, to say which of the two it was.
pub fn Calendar.show_time(self, instant: Instant) -> Text {
  moment = moment_of(instant)
  is_repeated = @zone.to_moment(@zone.to_local(moment)) is :ambiguous(_, _)
  @zone.format(if is_repeated { "%Y-%m-%d %H:%M%:z" } else { "%Y-%m-%d %H:%M" }, moment)
}
