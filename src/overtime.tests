const monday = 4

fn tier(after_hours: Threshold, multiplier: Multiplier) -> Tier { Tier { after_hours, multiplier } }

fn usual() -> Thresholds {
  Thresholds { week_starts: :monday, daily: [tier(8, 1.5), tier(12, 2)], weekly: [tier(40, 1.5)] }
}

// Takes the hours worked on each day from a Monday on, and lists each day's runs of overtime.
fn overtime_of(thresholds: Thresholds, hours: [Int]) -> Text {
  var days = List<Day>()
  for offset, worked in hours { days.grow_by(worked * 60, monday + offset) }

  var runs = List<Text>()
  for run in classify(thresholds, days).chunks_by(minute => minute) {
    paid = run[0].overtime else continue
    times = paid.multiplier.text().without_trailing_zeros()
    runs.push("day {run[0].day - monday + 1}: {run.size}m {paid.rule.title} x{times}")
  }

  runs.join(", ")
}

test "work up to a threshold isn't overtime" {
  expect overtime_of(usual(), []) == ""
  expect overtime_of(usual(), [8, 8, 8, 8, 8]) == ""
}

test "a long day climbs the daily tiers, in whatever order they're listed" {
  expected = "day 1: 240m daily x1.5, day 1: 60m daily x2"
  expect overtime_of(usual(), [13]) == expected
  expect overtime_of(Thresholds { ..usual(), daily: [tier(12, 2), tier(8, 1.5)] }, [13]) == expected
}

test "daily overtime doesn't count toward weekly overtime" {
  // That's 46 hours, but only 40 of them count toward the week.
  expect overtime_of(usual(), [12, 10, 8, 8, 8]) == "day 1: 240m daily x1.5, day 2: 120m daily x1.5"
  expect overtime_of(usual(), [12, 8, 8, 8, 7, 3])
    == "day 1: 240m daily x1.5, day 6: 120m weekly x1.5"
}

test "a new workweek starts from nothing" {
  hours = [0, 0, 8, 8, 8, 8, 8, 8]
  expect overtime_of(usual(), hours) == ""
  expect overtime_of(Thresholds { ..usual(), week_starts: :tuesday }, hours)
    == "day 8: 480m weekly x1.5"
}

test "past both thresholds, the higher multiplier wins, and daily wins a tie" {
  hours = [8, 8, 8, 8, 8, 9]
  expect overtime_of(usual(), hours) == "day 6: 480m weekly x1.5, day 6: 60m daily x1.5"
  expect overtime_of(Thresholds { ..usual(), weekly: [tier(40, 1.75)] }, hours)
    == "day 6: 540m weekly x1.75"
}

test "a threshold may be part of an hour" {
  expect overtime_of(Thresholds { ..usual(), daily: [tier(7.6, 1.5)] }, [8])
    == "day 1: 24m daily x1.5"
}

fn with_streak(resets_each_week: Bool) -> Thresholds {
  tiers: List<Tier> = [tier(0, 1.5), tier(8, 2)]
  Thresholds { ..usual(), consecutive: Streak { after_days: 6, resets_each_week, tiers } }
}

test "the seventh day in a row has its own tiers" {
  expect overtime_of(with_streak(true), [1, 1, 1, 1, 1, 1, 9])
    == "day 7: 480m consecutive-day x1.5, day 7: 60m consecutive-day x2"
}

test "a day off ends a streak" {
  expect overtime_of(with_streak(each(true, false)), [1, 1, 1, 0, 1, 1, 1, 1, 1, 1]) == ""
}

test "a streak crosses into a new workweek unless the rules reset it" {
  hours = [0, 0, 1, 1, 1, 1, 1, 1, 1, 1]
  expect overtime_of(with_streak(true), hours) == ""
  expect overtime_of(with_streak(false), hours)
    == "day 9: 60m consecutive-day x1.5, day 10: 60m consecutive-day x1.5"
}

test "consecutive-day overtime doesn't count toward weekly overtime" {
  expect overtime_of(with_streak(false), [0, 1, 1, 1, 1, 1, 1, 8, 0, 8, 8, 8, 8, 8])
    == "day 8: 480m consecutive-day x1.5"
}
