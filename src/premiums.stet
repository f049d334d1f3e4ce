// Decides which premiums apply to a minute. They go by the clock on the wall, and not by workdays.
import ./calendar { Day, MinuteOfDay, Wall, Weekday, minutes_per_day, week_of }
import ./pricing { Uplift }
import ./sheet

pub table Occasion | weekday: Weekday? {
  monday           | :monday
  tuesday          | :tuesday
  wednesday        | :wednesday
  thursday         | :thursday
  friday           | :friday
  saturday         | :saturday
  sunday           | :sunday
  holiday          | none
}

pub type Holidays = Set<Day>

// It opens at `from` on each date that's in `on`, and closes when the clock next shows `to`.
pub data Premium { uplift: Uplift, on: List<Occasion>, from: MinuteOfDay, to: MinuteOfDay }

fn Occasion.falls_on(self, date: Day, holidays: Holidays) -> Bool {
  weekday = @weekday else return holidays.has(date)
  week_of(date, weekday) == date
}

// Whether `wall` is inside the window that would open on `date`.
spec fn Premium.window_has(self, date: Int, wall: Int) -> Bool {
  closes_on = if @from < @to { date } else { date + 1 }
  date * minutes_per_day + @from <= wall < closes_on * minutes_per_day + @to
}

// Returns the date on which the window around `wall` would open, or none between windows.
fn Premium.opening_date(self, wall: Wall) -> Day? {
  claim every date: Int {
    @window_has(date, wall) == (result is some(found) and found == date)
  }

  date = (wall - @from).floor_div(minutes_per_day)
  length = if @from < @to { @to - @from } else { @to - @from + minutes_per_day }
  if (wall - @from).floor_mod(minutes_per_day) < length { date } else { none }
}

// Occasions are listed from Monday on, and day 4 was a Monday.
spec fn Premium.opens_on(self, date: Day, holidays: Holidays) -> Bool {
  any occasion in @on {
    if occasion is :holiday { holidays.has(date) } else { Int(occasion) == (date - 4).floor_mod(7) }
  }
}

pub spec fn Premium.is_open(self, wall: Int, holidays: Holidays) -> Bool {
  any date: Day { @opens_on(date, holidays) and @window_has(date, wall) }
}

pub fn Premium.applies(self, wall: Wall, holidays: Holidays) -> Bool {
  claim result == @is_open(wall, holidays)

  date = @opening_date(wall) else return false
  @on.any(occasion => occasion.falls_on(date, holidays))
}

pub fn parse_holidays(text: Str) -> Holidays {
  var holidays = Set<Day>()
  sheet.each_row(text, ["date"], ["name"], row => {
    _ = holidays.add(sheet.read_day("date", row.required("date")))
  })

  holidays
}
