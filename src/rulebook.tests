fn parse_with(fields: Str) -> Rules {
  parse(`{"time_zone": "UTC", "week_starts": "sunday", ` + fields + "}")
}

fn problems_with(fields: Str) -> Text {
  _ = parse_with(fields) catch invalid { return invalid.problems.join("; ") }
  "none"
}

test "every part of the rules is read" {
  rules = parse_with(`
    "day_starts": "06:30",
    "daily": [{"after_hours": 7.5, "multiplier": 1.5}],
    "weekly": [{"after_hours": 40, "multiplier": 1.25}],
    "consecutive": {"after_days": 6, "resets_each_week": true, "tiers": []},
    "premiums": [
      {"name": "night", "from": "22:00", "to": "06:00", "per_hour": 2},
      {"name": "rest", "on": ["sunday", "holiday"], "multiplier": 2, "in_average": false}
    ],
    "stacks": [["overtime", "night"]],
    "departments": ["Bar", "Front desk"]
    `)
  expect rules.calendar.day_starts == 390
  expect rules.thresholds == Thresholds {
    week_starts: :sunday,
    daily: [Tier { after_hours: 7.5, multiplier: 1.5 }],
    weekly: [Tier { after_hours: 40, multiplier: 1.25 }],
    consecutive: Streak { after_days: 6, resets_each_week: true, tiers: [] },
  }

  expect rules.premiums == [
    Premium {
      uplift: Uplift { name: "night", per_hour: 2 },
      on: [:monday, :tuesday, :wednesday, :thursday, :friday, :saturday, :sunday],
      from: 22 * 60,
      to: 6 * 60,
    },
    Premium {
      uplift: Uplift { name: "rest", multiplier: 2, in_average: false },
      on: [:sunday, :holiday],
      from: 0,
      to: 0,
    },
  ]
  expect rules.stacks.map(stack => stack.join("+")) == ["overtime+night"]
  expect rules.departments?.join("+") == "Bar+Front desk"
}

test "overtime is at its own rate, unless the rules choose the weighted average" {
  expect parse_with(`"daily": []`).overtime_rate == :own
  expect parse_with(`"overtime_rate": "own"`).overtime_rate == :own
  expect parse_with(`"overtime_rate": "weighted_average"`).overtime_rate == :weighted_average
  expect problems_with("\"overtime_rate\": \"{each("average", "Own", "")}\"")
    == `line 1: "overtime_rate": must be own or weighted_average`
}

test problems_with {
  `"dialy": []`                                         => `line 1: dialy isn't allowed here. Did you mean daily?`
  `"daily": [{"after_hours": 7.33, "multiplier": 1.5}]` => `line 1: "daily[0].after_hours": must be 0 to 168 hours, in whole minutes`
  `"daily": [{"after_hours": 8, "multiplier": 0.5}]`    => `line 1: "daily[0].multiplier": must be 1 to 100`
  `"day_starts": "06:00:30"`                            => `line 1: "day_starts": must be a whole minute`
  `"premiums": [{"name": "a"}]`                         => `line 1: "premiums[0]": needs a multiplier or a per_hour`
  `"premiums": [{"name": "a", "on": [], "per_hour": 1}]` => `line 1: "premiums[0].on": can't be empty`
  `"premiums": [{"name": "a", "on": ["weekend"], "per_hour": 1}]` => `line 1: "premiums[0].on[0]": must be monday, tuesday, wednesday, thursday, friday, saturday, sunday or holiday`
  `"premiums": [{"name": "overtime", "per_hour": 1}]`   => `the premium name "overtime" is taken`
  `"stacks": [["overtime", "nite"]]`                    => `a stack has "nite", which isn't a premium`
  `"premiums": [{"name": "a", "multiplier": 60}, {"name": "b", "multiplier": 60}]` => "together the premiums may add at most 100 times the rate, and 1000000 an hour"
  `"daily": [,]`                                        => `line 1: must be JSON, but has a syntax error at byte 56`
}

test "a misspelled name inside a rule has its line number once" {
  expect problems_with(`"premiums": [{"name": "a", "per_hour": 1, "form": "22:00"}]`)
    == `"premiums[0]": line 1: form isn't allowed here. Did you mean from?`
}

test "the hours of a threshold, and the days of a streak, go up to their limits and no further" {
  (hours, are_hours_valid) = each(("-0.05", false), ("0", true), ("168", true), ("168.05", false))
  (days, are_days_valid) = each((0, false), (1, true), (7, true), (366, true), (367, false))
  tiers = "[\{\"after_hours\": {hours}, \"multiplier\": 100}]"
  streak = "\{\"after_days\": {days}, \"resets_each_week\": false, \"tiers\": {tiers}}"
  expect (problems_with("\"consecutive\": {streak}") == "none")
    == (are_hours_valid and are_days_valid)
}

test "together the premiums go up to their limits and no further" {
  (second, is_valid) = each(
    (`"multiplier": 2`, true),
    (`"multiplier": 2.0001`, false),
    (`"per_hour": 1`, true),
    (`"per_hour": 1.0001`, false),
  )
  first = `{"name": "a", "multiplier": 100, "per_hour": 999999}`
  too_much = "together the premiums may add at most 100 times the rate, and 1000000 an hour"
  expect problems_with("\"premiums\": [{first}, \{\"name\": \"b\", {second}}]")
    == if is_valid { "none" } else { too_much }
}

test "a list of departments can't be empty, or have a name that shows nothing" {
  expect problems_with(`"departments": []`) == `line 1: "departments": can't be empty`

  blank = each("", " ", "\u{a0}", "\u{200b}", "\u{200e} \u{ad}")
  expect problems_with("\"departments\": [\"Bar\", \"{blank}\"]")
    == `line 1: "departments[1]": can't be blank`
}

test "the time zone has to exist" {
  expect parse(`{"time_zone": "Mars", "week_starts": "monday"}`) fails Invalid {
    problems: [`"Mars" isn't a time zone such as America/Chicago`],
  }
}

// Someone in New York may write EST, since that's what their clocks are called in winter.
test "a zone is refused just when it's named for a place's clocks, but misses their changes" {
  seasons = [1_799_000_000, 1_814_000_000].map(at => Moment.from_seconds(at))  // in 2027
  var steady = List<Text>(), seasonal_names = Set<Text>()
  for name in tzdata.names() {
    clocks = tzdata.load(name) else panic("it's listed")
    if clocks.offset_at(seasons[0]).seconds == clocks.offset_at(seasons[1]).seconds {
      steady.push(name)
    } else {
      seasonal_names.extend(seasons.map(season => clocks.format("%Z", season)))
    }
  }

  var refused = List<Text>()
  for name in tzdata.names() {
    _ = parse("\{\"time_zone\": \"{name}\", \"week_starts\": \"monday\"}") catch _ {
      refused.push(name)
    }
  }

  // The owner keeps HST, which is right for Hawaii, though not for the Aleutians.
  expect refused == steady.filter(name => seasonal_names.has(name) and name != "HST")
}
