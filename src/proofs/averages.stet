// The steps from time that has its base rates to the averages of a person's whole timesheet.
part of averages

// The same as `is_mean_of`, for time whose base rates have been looked up.
spec fn WeeklyAverage.is_mean_at(self, rated: [(Stretch, Rate)], stacks: [Stack]) -> Bool {
  opaque
  exact = rated.sum(((stretch, base)) => {
    pricing.best_hourly(base, stretch.premiums.filter(premium => premium.in_average), stacks)
      * stretch.minutes
  })

  @minutes == rated.sum(((stretch, _)) => stretch.minutes)
    and is_nearest_mean(@rate, exact, @minutes)
    and is_nearest_cent(@straight_pay.units, exact)
}

spec fn rated_in_week(rated: [(Stretch, Rate)], rules: Rules, week: Int) -> [(Stretch, Rate)] {
  rated.filter(((stretch, _)) => week_of(stretch.day, rules.thresholds.week_starts) == week)
}

pub spec fn are_means_at(
  rated: [(Stretch, Rate)],
  weeks: Set<Int>,
  rules: Rules,
  averages: Averages,
) -> Bool {
  (every week: Int {
    averages.has(week) == (weeks.has(week) and rated_in_week(rated, rules, week).size > 0)
  })
    and every week, average in averages {
      average.is_mean_at(rated_in_week(rated, rules, week), rules.stacks)
    }
}

proof fn mean_of_rated(
  name: Str,
  stretches: [Stretch],
  rates: Rates,
  stacks: [Stack],
  rated: [(Stretch, Rate)],
  average: WeeklyAverage,
) {
  require are_rated(name, stretches, rates, rated), average.is_mean_at(rated, stacks)

  claim average.is_mean_of(name, stretches, rates, stacks)
}

proof fn week_is_rated(
  name: Str,
  stretches: [Stretch],
  rules: Rules,
  rates: Rates,
  period: Period,
  rated: [(Stretch, Rate)],
  week: Int,
) {
  require are_rated(name, needing_rates(stretches, rules, period), rates, rated)
  require needs_average(stretches, rules, period, week)

  claim are_rated(name, in_week(stretches, rules, week), rates, rated_in_week(rated, rules, week))
  claim rated_in_week(rated, rules, week).size > 0

  base_rates.part_is_rated(
    name,
    stretches,
    rates,
    rated,
    stretch => needs_rate(stretches, rules, period, stretch.day),
    stretch => week_of(stretch.day, rules.thresholds.week_starts) == week,
  )
}

pub proof fn averages_of_rated(
  name: Str,
  stretches: [Stretch],
  rules: Rules,
  rates: Rates,
  period: Period,
  rated: [(Stretch, Rate)],
  weeks: Set<Int>,
  averages: Averages,
) {
  require are_rated(name, needing_rates(stretches, rules, period), rates, rated)
  require every week: Int {
    weeks.has(week) == needs_average(stretches, rules, period, week)
  }

  require are_means_at(rated, weeks, rules, averages)

  claim are_averages_of(name, stretches, rules, rates, period, averages)

  prove every week: Int {
    if weeks.has(week) { averages.has(week) }
  }

  prove every week, average in averages {
    average.is_mean_of(name, in_week(stretches, rules, week), rates, rules.stacks)
  } by {
    week_is_rated(name, stretches, rules, rates, period, rated, week)
    mean_of_rated(
      name,
      in_week(stretches, rules, week),
      rates,
      rules.stacks,
      rated_in_week(rated, rules, week),
      average,
    )
  }
}
