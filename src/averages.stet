// Works out a person's average rate for each workweek in which their overtime needs one.
import ./calendar { Period, week_of }
import ./pricing { Average, Hourly, Money, Rate, Stack, Uplift }
import ./rates { Rates }
import ./rulebook { Rules }
import ./shifts { Shift }
import ./timesheet { Stretch }

// `straight_pay` is only for show. The rate comes from that sum before it's rounded.
pub data WeeklyAverage { minutes: Size, straight_pay: Money, rate: Average }

// By each workweek's first day, in order of time.
pub type Averages = Map<Int, WeeklyAverage>

fn straight_rate(base: Rate, premiums: [Uplift], stacks: [Stack]) -> Hourly {
  counted = premiums.filter(premium => premium.in_average)
  pricing.hourly(base, pricing.best_uplifts(base, counted, stacks))
}

// There's no average once a shift is unpriced, since the run will be refused.
fn average_over(
  name: Str,
  stretches: [Stretch],
  rates: Rates,
  stacks: [Stack],
  edit unpriced: Map<Int, Shift>,
) -> WeeklyAverage? {
  var times = List<(Size, Hourly)>()
  for stretch in stretches {
    if rates.find(name, stretch.shift.department, stretch.day) is some(base) {
      times.push((stretch.minutes, straight_rate(base, stretch.premiums, stacks)))
    } else {
      unpriced[stretch.shift.line] = stretch.shift
    }
  }

  if not unpriced.is_empty() { return none }
  WeeklyAverage {
    minutes: times.sum(((minutes, _)) => minutes),
    straight_pay: pricing.pay_for_all(times),
    rate: pricing.average_of(times),
  }
}

// A shift that has no rate for some of an average's time goes in `unpriced`, by its line.
pub fn by_week(
  name: Str,
  stretches: [Stretch],
  rules: Rules,
  rates: Rates,
  period: Period,
  edit unpriced: Map<Int, Shift>,
) -> Averages {
  var averages = Averages()
  if rules.overtime_rate is :own { return averages }

  week_starts = rules.thresholds.week_starts
  for week, worked in stretches.group_by(stretch => week_of(stretch.day, week_starts)) {
    if not worked.any(stretch => period.has(stretch.day) and stretch.overtime is not none) {
      continue
    }

    if average_over(name, worked, rates, rules.stacks, edit unpriced) is some(average) {
      averages[week] = average
    }
  }

  averages
}
