// The employer's rules file.
import json { Json }
import time { TimeOfDay }
import tzdata
import zone { Zone }
import ./calendar { Calendar, MinuteOfDay, Weekday }
import ./invalid { Invalid }
import ./names { shows_nothing }
import ./overtime { Multiplier, Streak, Thresholds, Tier }
import ./premiums { Occasion, Premium }
import ./pricing { Rate, Stack, Uplift }

// What a stack calls overtime of any kind.
pub const overtime_name = "overtime"

// What overtime's multiplier applies to: the minute's own rate, or the workweek's average.
pub type OvertimeRate = own | weighted_average

pub data Rules {
  calendar: Calendar,
  thresholds: Thresholds,
  overtime_rate: OvertimeRate,
  premiums: List<Premium>,
  stacks: List<Stack>,
  departments: Departments?,
}

pub fn Rules.has_holiday_premium(self) -> Bool {
  @premiums.any(premium => premium.on.has(:holiday))
}

type ClockTime = TimeOfDay where it.second == 0 and it.ms == 0, "must be a whole minute"
type Occasions = List<Occasion> where not it.is_empty(), "can't be empty"
type PremiumName = Text where not it.is_blank(), "can't be blank"
pub type DepartmentName = Text where not shows_nothing(it), "can't be blank"
pub type Departments = List<DepartmentName> where not it.is_empty(), "can't be empty"

const midnight = TimeOfDay { hour: 0, minute: 0, second: 0, ms: 0 }

data WrittenRules is Json {
  time_zone: Text,
  week_starts: Weekday,
  day_starts: ClockTime = midnight,
  daily: List<Tier> = [],
  weekly: List<Tier> = [],
  consecutive: Streak? = none,
  overtime_rate: OvertimeRate = :own,
  premiums: List<WrittenPremium> = [],
  stacks: List<Stack> = [],
  departments: Departments? = none,
}

data WrittenPremium {
  name: PremiumName,
  on: Occasions? = none,
  from: ClockTime = midnight,
  to: ClockTime = midnight,
  multiplier: Multiplier? = none,
  per_hour: Rate? = none,
  in_average: Bool = true,
} where multiplier is not none or per_hour is not none, "needs a multiplier or a per_hour"

fn minute_of_day(clock: ClockTime) -> MinuteOfDay { clock.hour * 60 + clock.minute }

fn WrittenPremium.premium(self) -> Premium {
  Premium {
    uplift: Uplift {
      name: @name,
      multiplier: @multiplier else 1,
      per_hour: @per_hour else 0,
      in_average: @in_average,
    },
    on: @on else Occasion.all.filter(occasion => occasion != :holiday),
    from: minute_of_day(@from),
    to: minute_of_day(@to),
  }
}

fn Rules.problems(self) -> List<Text> {
  var problems = List<Text>(), names = Set<Text>()
  _ = names.add(overtime_name)
  uplifts = @premiums.map(premium => premium.uplift)
  for uplift in uplifts {
    if not names.add(uplift.name) { problems.push("the premium name \"{uplift.name}\" is taken") }
  }

  for stack in @stacks {
    for name in stack {
      if not names.has(name) {
        problems.push("a stack has \"{name}\", which isn't a premium")
      }
    }
  }

  // This keeps every hourly rate small enough to work out exactly.
  if uplifts.sum(uplift => uplift.multiplier - 1) > 100
      or uplifts.sum(uplift => uplift.per_hour) > 1_000_000 {
    problems.push("together the premiums may add at most 100 times the rate, and 1000000 an hour")
  }

  problems
}

// Adds the line number, which the library only gives for an unknown name.
fn describe(error: json.Error, text: Str) -> Text {
  message = "{error}"
  if "{error.reason}".starts_with("line ") { return message }
  offset = error.offset else return message
  "line {text.bytes.first_items(offset).count(byte => byte == '\n') + 1}: {message}"
}

// These three read as the time in New York, Denver and London, but have no summer time.
fn load_zone(name: Str) -> Zone? {
  if name is "EST" | "MST" | "GMT" { none } else { tzdata.load(name) }
}

pub fn parse(text: Str) -> Rules {
  written = json.decode_strict<WrittenRules>(text) catch e {
    fail Invalid { problems: [describe(e, text)] }
  }

  zone = load_zone(written.time_zone) else fail Invalid {
    problems: ["\"{written.time_zone}\" isn't a time zone such as America/Chicago"],
  }

  rules = Rules {
    calendar: Calendar { zone, day_starts: minute_of_day(written.day_starts) },
    thresholds: Thresholds {
      week_starts: written.week_starts,
      daily: written.daily,
      weekly: written.weekly,
      consecutive: written.consecutive,
    },
    overtime_rate: written.overtime_rate,
    premiums: written.premiums.map(premium => premium.premium()),
    stacks: written.stacks,
    departments: written.departments,
  }

  problems = rules.problems()
  if not problems.is_empty() { fail Invalid { problems } }
  rules
}
