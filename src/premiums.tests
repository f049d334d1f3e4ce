import ./invalid { Invalid }

const thursday = 0
const friday = 1
const saturday = 2

// Friday is a holiday.
fn applies_at(on: [Occasion], hours: (Int, Int), day: Day, hour: Int, minute: Int) -> Bool {
  premium = Premium { uplift: Uplift { name: "x" }, on, from: hours.0 * 60, to: hours.1 * 60 }
  premium.applies(day * 1440 + hour * 60 + minute, parse_holidays("date,name\n1970-01-02,Feast"))
}

test "a holiday lasts from midnight to midnight" {
  expect not applies_at([:holiday], (0, 0), thursday, 23, 59)
  expect applies_at([:holiday], (0, 0), friday, 0, 0)
  expect applies_at([:holiday], (0, 0), friday, 23, 59)
  expect not applies_at([:holiday], (0, 0), saturday, 0, 0)
}

test "a window that crosses midnight belongs to the date on which it opens" {
  on: List<Occasion> = [each(:friday, :holiday)]
  expect not applies_at(on, (22, 6), friday, 5, 0)
  expect not applies_at(on, (22, 6), friday, 21, 59)
  expect applies_at(on, (22, 6), friday, 22, 0)
  expect applies_at(on, (22, 6), saturday, 5, 59)
  expect not applies_at(on, (22, 6), saturday, 6, 0)
  expect not applies_at(on, (22, 6), saturday, 22, 0)
}

test "each weekday is itself" {
  on = each(Occasion.all)
  name = ["thursday", "friday", "saturday", "sunday", "monday", "tuesday", "wednesday"]
  day = each(0..7)
  expect applies_at([on], (9, 17), day + 7, 12, 0) == (on.name == name[day])
}

test "a holiday has to be a date" {
  expect parse_holidays("date\n25/12/2027") fails Invalid {
    problems: [`line 2: date "25/12/2027" isn't a date such as 2027-01-04`],
  }
}
