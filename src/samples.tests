// Inputs that several modules' tests use.
import time
import ./calendar { Period }
import ./names { Names }
import ./payroll { Inputs }
import ./rates
import ./rulebook { Rules }
import ./shifts

pub const rules_json: Str = `
  {
    "time_zone": "America/Los_Angeles",
    "week_starts": "monday",
    "daily": [{"after_hours": 8, "multiplier": 1.5}, {"after_hours": 12, "multiplier": 2}],
    "weekly": [{"after_hours": 40, "multiplier": 1.5}],
    "premiums": [{"name": "night", "from": "22:00", "to": "06:00", "per_hour": 2}],
    "stacks": [["overtime", "night"]]
  }
  `

pub fn rules() -> Rules { rulebook.parse(rules_json) }

pub fn averaged_rules() -> Rules { Rules { ..rules(), overtime_rate: :weighted_average } }

// 4 January 2027 is a Monday.
pub fn january(first: Int, last: Int) -> Period {
  eve = (time.Date.of(2026, 12, 31) else panic("it's a date")).day_number()
  Period { first: eve + first, last: eve + last }
}

// A row of the shifts file for each of these days of January.
pub fn day_shifts(who: Str, days: [Int], start: Str = "09:00", end: Str = "17:00") -> Text {
  days
    .map(day => {
      date = "2027-01-{day.zero_pad(2)}"
      "{who},{date} {start},{date} {end}\n"
    })
    .join("")
}

// Ann earns 20 an hour, or 30 in the Bar, and 24 from 8 January. Bo earns 15.01.
pub const rates_csv: Str =
  "person,department,from,rate\nAnn,,,20\nAnn,Bar,,30\nAnn,,2027-01-08,24\nBo,,,15.01\n"

pub fn inputs(shift_rows: Str, employer: Rules) -> Inputs {
  var names = Names.new()
  Inputs {
    rules: employer,
    rates: rates.parse(rates_csv, edit names),
    holidays: Set(),
    shifts: shifts.parse(
      "person,department,start,end\n{shift_rows}",
      employer.calendar,
      edit names,
    ),
  }
}
