// Works out a person's average rate for each workweek in which their overtime needs one.
import ./calendar { Period, week_of }
import ./pricing { Average, Hourly, Money, Rate, Stack, Uplift }
import ./rates { Rates }
import ./rulebook { Rules }
import ./shifts { Shift }
import ./specs/units { is_nearest_cent, is_nearest_mean }
import ./timesheet { Stretch }

part specs/averages

// `straight_pay` is only for show. The rate comes from that sum before it's rounded.
pub data WeeklyAverage { minutes: Size, straight_pay: Money, rate: Average }

// By each workweek's first day, in order of time.
pub type Averages = Map<Int, WeeklyAverage>

fn straight_rate(base: Rate, premiums: [Uplift], stacks: [Stack]) -> Hourly {
  claim result.units
    == pricing.best_hourly(base, premiums.filter(premium => premium.in_average), stacks)

  counted = premiums.filter(premium => premium.in_average)
  pricing.hourly(base, pricing.best_uplifts(base, counted, stacks))
}

// There's no average once a shift is unpriced, since the run will be refused.
fn average_over(
  name: Str,
  stretches: [Stretch],
  rates: Rates,
  stacks: [Stack],
  edit unpriced: Map<Int, Shift>,
) -> WeeklyAverage? {
  claim (result is not none) == unpriced.is_empty()
  claim unpriced.is_empty()
    == ((old unpriced).is_empty()
      and not stretches.any(stretch => is_unrated(name, stretch, rates)))
  claim if result is some(average) { average.is_mean_of(name, stretches, rates, stacks) }

  var times = List<(Size, Hourly)>()
  for at, stretch in stretches {
    invariant unpriced.is_empty()
      == ((old unpriced).is_empty()
        and not stretches[..at].any(done => is_unrated(name, done, rates)))
    invariant if unpriced.is_empty() {
      times.sum(((minutes, _)) => minutes) == stretches[..at].sum(done => done.minutes)
        and times.sum(((minutes, rate)) => i128(rate.units) * minutes)
          == stretches[..at].sum(done => straight_hourly(name, done, rates, stacks) * done.minutes)
    }

    if rates.find(name, stretch.shift.department, stretch.day) is some(base) {
      times.push((stretch.minutes, straight_rate(base, stretch.premiums, stacks)))
    } else {
      unpriced[stretch.shift.line] = stretch.shift
    }
  }

  if not unpriced.is_empty() { return none }
  WeeklyAverage {
    minutes: times.sum(((minutes, _)) => minutes),
    straight_pay: pricing.pay_for_all(times),
    rate: pricing.average_of(times),
  }
}

// A shift that has no rate for some of an average's time goes in `unpriced`, by its line.
pub fn by_week(
  name: Str,
  stretches: [Stretch],
  rules: Rules,
  rates: Rates,
  period: Period,
  edit unpriced: Map<Int, Shift>,
) -> Averages {
  claim if unpriced.is_empty() {
    (old unpriced).is_empty() and are_averages_of(name, stretches, rules, rates, period, result)
  }

  spec is_spoiled =
    stretches.any(stretch => spoils_average(name, stretches, rules, rates, period, stretch))
  claim unpriced.is_empty() or not (old unpriced).is_empty() or is_spoiled

  var averages = Averages()
  if rules.overtime_rate is :own { return averages }

  weeks = stretches.group_by(stretch => week_of(stretch.day, rules.thresholds.week_starts))
  for week, worked in weeks {
    invariant unpriced.is_empty() or not (old unpriced).is_empty() or is_spoiled
    invariant if unpriced.is_empty() {
      (old unpriced).is_empty() and every done: Int {
        averages.has(done)
          == (not _rest.has(done) and needs_average(stretches, rules, period, done))
      }
    }

    invariant every done, average in averages {
      average.is_mean_of(name, in_week(stretches, rules, done), rates, rules.stacks)
    }

    prove identical(worked, in_week(stretches, rules, week))
    if not worked.any(stretch => period.has(stretch.day) and stretch.overtime is not none) {
      continue
    }

    if average_over(name, worked, rates, rules.stacks, edit unpriced) is some(average) {
      averages[week] = average
    }
  }

  averages
}
