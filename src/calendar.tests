import tzdata

// Day 4 is Monday 5 January 1970.
test week_of {
  4, :monday  => 4
  10, :monday => 4
  3, :monday  => -3
  4, :sunday  => 3
  -5, :sunday => -11
}

fn pacific(day_starts: MinuteOfDay = 0) -> Calendar {
  Calendar { zone: tzdata.load("America/Los_Angeles") else panic("it's a real zone"), day_starts }
}

fn minutes_between(start: Str, end: Str) -> Int {
  pacific().read_time(end) - pacific().read_time(start)
}

fn workday(day_starts: MinuteOfDay, text: Str) -> Text {
  calendar = pacific(day_starts)
  day = calendar.workday_at(calendar.read_time(text))
  "{date_of(day)}"
}

test "time worked is real time, when the clocks change too" {
  expect minutes_between("2027-01-04 22:00", "2027-01-05T06:00:00") == 8 * 60
  expect minutes_between("2027-03-13 22:00", "2027-03-14 06:00") == 7 * 60
  expect minutes_between("2027-11-06 22:00", "2027-11-07 06:00") == 9 * 60
  expect minutes_between("2027-11-07 01:30-07:00", "2027-11-07 01:30-08:00") == 60
  expect minutes_between("2027-01-04 09:00", each("2027-01-04T17:00Z", "2027-01-04 17:00+00:00"))
    == 0
}

test "a time that's unclear is refused" {
  calendar = pacific()
  expect calendar.read_time(
    each("", "2027-01-04", "2027-01-04 09", "2027-02-30 09:00", "09:00")
  ) fails :malformed
  expect calendar.read_time(each("2027-01-04 09:00:30", "2027-01-04 09:00:00.5")) fails :has_seconds
  expect calendar.read_time("2027-03-14 02:30") fails :skipped
  expect calendar.read_time("2027-11-07 01:30") fails :repeated
  expect calendar.read_time("2027-01-04 09:00-17:00") fails :wrong_offset
}

test "a range that ends at midnight isn't a time in UTC" {
  expect pacific().read_time("2027-01-04 16:00-00:00") fails :wrong_offset
}

test "a range of hours is never read as a time other than its start" {
  name = each("America/Los_Angeles", "Europe/London", "Asia/Kolkata")
  calendar = Calendar { zone: tzdata.load(name) else panic("it's a real zone"), day_starts: 0 }
  start = each("2027-01-04 16:00", "2027-07-05 16:00")
  range = "{start}{each("-", " -")}{each(0..=24).zero_pad(2)}{each("", "00", ":00", ":30")}"
  instant = calendar.read_time(range) catch _ { return }
  expect instant == calendar.read_time(start)
}

test "a time is shown as it was written, even in the first and last years" {
  text = each("2027-01-04 22:30", "0000-01-02 00:00", "9999-12-30 23:59")
  expect pacific().show_time(pacific().read_time(text)) == text
}

// It starts in 1973, since a few zones had offsets with seconds until then.
test "in every time zone, a time that's shown reads back, and has an offset only if it needs one" {
  set_time_limit(120s)
  until = pacific().read_time("2040-01-01 00:00")
  var repeated = 0
  for name in tzdata.names() {
    calendar = Calendar { zone: tzdata.load(name) else panic("it's listed"), day_starts: 0 }
    var changed = pacific().read_time("1973-01-01 00:00")
    while calendar.zone.next_change(moment_of(changed)) is some(change) and changed < until {
      changed = change.seconds().ceil_div(60)
      jump = (calendar.wall_at(changed) - calendar.wall_at(changed - 1) - 1).abs()

      // These are the edges of any time that's repeated.
      for step in [-jump - 1, -jump, -1, 0, jump - 1, jump] {
        shown = calendar.show_time(changed + step)
        expect calendar.read_time(shown) == changed + step

        without_offset = shown[..16]
        if shown == without_offset { continue }
        expect calendar.read_time(without_offset) fails :repeated
        repeated += 1
      }
    }
  }

  expect repeated > 10_000
}

test workday {
  0, "2027-01-04 23:59"        => "2027-01-04"
  0, "2027-01-05 00:00"        => "2027-01-05"
  360, "2027-01-05 05:59"      => "2027-01-04"
  360, "2027-01-05 06:00"      => "2027-01-05"
  150, "2027-03-14 01:59"      => "2027-03-13"
  150, "2027-03-14 03:00"      => "2027-03-14"
  90, "2027-11-07 01:29-07:00" => "2027-11-06"
  90, "2027-11-07 01:30-07:00" => "2027-11-07"
  90, "2027-11-07 01:00-08:00" => "2027-11-07"
}

test "workdays never go backward, even where a whole day was skipped or repeated" {
  (name, near) = each(
    ("America/Los_Angeles", "2027-11-06 12:00"),
    ("America/Havana", "2027-11-06 12:00"),
    ("Pacific/Apia", "2011-12-29 12:00"),
    ("America/Juneau", "1867-10-17 12:00"),
  )
  calendar = Calendar {
    zone: tzdata.load(name) else panic("it's a real zone"),
    day_starts: each(0, 30, 90),
  }

  first = calendar.read_time(near)
  expect List.filled_by(4 * 1440, step => calendar.workday_at(first + step)).is_sorted()
}

// The proofs take both of these for granted, and a run panics if either fails.
test "in every time zone, the clock stays within a day of UTC and workdays never go backward" {
  set_time_limit(120s)
  until = pacific().read_time("2040-01-01 00:00")
  var changes = 0
  for name in tzdata.names() {
    var calendar = Calendar { zone: tzdata.load(name) else panic("it's listed"), day_starts: 0 }
    var instant = pacific().read_time("1800-01-01 00:00")
    while calendar.zone.next_change(moment_of(instant)) is some(change) and instant < until {
      // The hardest case is a workday that began just before the clocks last changed.
      calendar.day_starts = calendar.wall_at(instant - 1).floor_mod(minutes_per_day)
      began = calendar.workday_at(instant - 1)
      expect began <= calendar.workday_at(instant)

      instant = change.seconds().ceil_div(60)
      expect began <= calendar.workday_at(instant - 1) <= calendar.workday_at(instant)
      expect (calendar.wall_at(instant) - instant).abs() < minutes_per_day
      changes += 1
    }
  }

  expect changes > 10_000
}
