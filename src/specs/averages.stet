// The terms in which the claims about averages are stated. None of this runs.
part of averages

pub spec fn in_week(stretches: [Stretch], rules: Rules, week: Int) -> [Stretch] {
  stretches.filter(stretch => week_of(stretch.day, rules.thresholds.week_starts) == week)
}

// Whether overtime is at the average, and this workweek has some in the period.
pub spec fn needs_average(stretches: [Stretch], rules: Rules, period: Period, week: Int) -> Bool {
  rules.overtime_rate is :weighted_average and any stretch in in_week(stretches, rules, week) {
    period.first <= stretch.day <= period.last and stretch.overtime is not none
  }
}

// Whether a person's time on `day` is to be paid or averaged.
pub spec fn needs_rate(stretches: [Stretch], rules: Rules, period: Period, day: Day) -> Bool {
  period.has(day)
    or needs_average(stretches, rules, period, week_of(day, rules.thresholds.week_starts))
}

pub spec fn needing_rates(stretches: [Stretch], rules: Rules, period: Period) -> [Stretch] {
  stretches.filter(stretch => needs_rate(stretches, rules, period, stretch.day))
}

// The best that the stretch could be paid with no overtime, and only the premiums that are counted.
spec fn straight_hourly(name: Str, stretch: Stretch, rates: Rates, stacks: [Stack]) -> Int {
  opaque
  if rates.find(name, stretch.shift.department, stretch.day) returns some(base) {
    return pricing.best_hourly(base, stretch.premiums.filter(premium => premium.in_average), stacks)
  }

  0
}

// Whether all of this time has a rate, and this is its mean straight rate, rounded once and half
// up.
pub spec fn WeeklyAverage.is_mean_of(
  self,
  name: Str,
  stretches: [Stretch],
  rates: Rates,
  stacks: [Stack],
) -> Bool {
  opaque
  exact = stretches.sum(stretch => straight_hourly(name, stretch, rates, stacks) * stretch.minutes)
  (every stretch in stretches { not is_unrated(name, stretch, rates) })
    and @minutes == stretches.sum(stretch => stretch.minutes)
    and is_nearest_mean(@rate, exact, @minutes)
    and is_nearest_cent(@straight_pay.units, exact)
}

// Whether just the workweeks that need an average have one, and each is that of its own time.
pub spec fn are_averages_of(
  name: Str,
  stretches: [Stretch],
  rules: Rules,
  rates: Rates,
  period: Period,
  averages: Averages,
) -> Bool {
  opaque
  (every week: Int {
    averages.has(week) == needs_average(stretches, rules, period, week)
  })
    and every week, average in averages {
      average.is_mean_of(name, in_week(stretches, rules, week), rates, rules.stacks)
    }
}
