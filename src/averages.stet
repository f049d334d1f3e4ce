// Works out a person's average rate for each workweek in which their overtime needs one.
import ./base_rates { are_rated, is_unrated }
import ./calendar { Day, Period, week_of }
import ./pricing { Average, Hourly, Money, Rate, Stack, Uplift }
import ./rates { Rates }
import ./rulebook { Rules }
import ./specs/units { is_nearest_cent, is_nearest_mean }
import ./timesheet { Stretch }

part specs/averages, proofs/averages

// `straight_pay` is only for show. The rate comes from that sum before it's rounded.
pub data WeeklyAverage { minutes: Size, straight_pay: Money, rate: Average }

// By each workweek's first day, in order of time.
pub type Averages = Map<Int, WeeklyAverage>

fn straight_rate(base: Rate, premiums: [Uplift], stacks: [Stack]) -> Hourly {
  claim result.units
    == pricing.best_hourly(base, premiums.filter(premium => premium.in_average), stacks)

  counted = premiums.filter(premium => premium.in_average)
  pricing.hourly(base, pricing.best_uplifts(base, counted, stacks))
}

// The first day of each workweek that needs an average.
pub fn weeks_needed(stretches: [Stretch], rules: Rules, period: Period) -> Set<Int> {
  claim every week: Int {
    result.has(week) == needs_average(stretches, rules, period, week)
  }

  var weeks = Set<Int>()
  if rules.overtime_rate is :own { return weeks }
  for stretch in stretches {
    if period.has(stretch.day) and stretch.overtime is not none {
      _ = weeks.add(week_of(stretch.day, rules.thresholds.week_starts))
    }
  }

  weeks
}

fn average_over(rated: [(Stretch, Rate)], stacks: [Stack]) -> WeeklyAverage {
  claim result.is_mean_at(rated, stacks)

  times =
    rated.map(((stretch, base)) => (stretch.minutes, straight_rate(base, stretch.premiums, stacks)))
  WeeklyAverage {
    minutes: times.sum(((minutes, _)) => minutes),
    straight_pay: pricing.pay_for_all(times),
    rate: pricing.average_of(times),
  }
}

// `rated` has all of the person's time in these workweeks, and may have more.
pub fn by_week(rated: [(Stretch, Rate)], weeks: Set<Int>, rules: Rules) -> Averages {
  claim are_means_at(rated, weeks, rules, result)

  var averages = Averages()
  if weeks.is_empty() { return averages }
  worked_by_week =
    rated.group_by(((stretch, _)) => week_of(stretch.day, rules.thresholds.week_starts))
  for week, worked in worked_by_week {
    if weeks.has(week) { averages[week] = average_over(worked, rules.stacks) }
  }

  averages
}
