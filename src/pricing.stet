// Decides what a minute is paid, and which of its premiums stack.
import ./overtime { Multiplier }
import ./specs/units { as_hourly, is_nearest_cent, is_nearest_mean, times_one }

part specs/pricing, proofs/pricing

pub type Amount = Decimal(4)
pub type Rate = Amount where 0 <= it <= 1_000_000, "must be 0 to 1,000,000"
pub type Average = Amount where it >= 0  // It includes premiums, so it may be above any Rate.
pub type Hourly = Decimal(8)             // An Amount times a multiplier, with nothing rounded.
pub type Money = Decimal(2)

// These are for the code alone. The claims have their own, in specs/units.stet.
pub const unit_multiplier = 10_000  // The units in a multiplier of 1.
pub const hourly_cent = 1_000_000   // The units in an Hourly of 0.01.
const minutes_per_hour = 60

// Something that raises the base rate, which is overtime or a premium.
pub data Uplift {
  name: Text,
  multiplier: Multiplier = 1,
  per_hour: Rate = 0,
  in_average: Bool = true,   // whether a premium counts toward a workweek's average
  average: Average? = none,  // what the multiplier applies to, in place of the minute's own rate
}

// The names of uplifts that may be paid together.
pub type Stack = List<Text>

// Amounts per hour join the base rate. Then each multiplier adds its part above 1, times that rate
// or its average.
pub fn hourly(base: Rate, uplifts: [Uplift]) -> Hourly {
  claim result.units == exact_hourly(base, uplifts)
  claim result.units >= as_hourly(base)

  rate = base.units + uplifts.sum(uplift => uplift.per_hour.units)
  multiplier = unit_multiplier + uplifts.sum(uplift => if uplift.average is none {
    uplift.multiplier.units - unit_multiplier
  } else {
    0
  })

  by_average = uplifts.sum(uplift => {
    average = uplift.average else return 0
    average.units * (uplift.multiplier.units - unit_multiplier)
  })

  Hourly.units(rate * multiplier + by_average)
}

// Chooses the uplifts that pay most, out of those that apply to a minute and may be paid together.
pub fn best_uplifts(base: Rate, offered: [Uplift], stacks: [Stack]) -> List<Uplift> {
  claim is_best(base, offered, stacks, result)
  claim exact_hourly(base, result) == best_hourly(base, offered, stacks)

  var best = List<Uplift>()
  for at, uplift in offered {
    invariant best.size <= 1 and every paid in best { offered.has(paid) }
    invariant best.size == 0 or exact_hourly(base, best) > as_hourly(base)
    invariant every paid in best {
      best.count(each => each == paid) <= offered.count(each => each == paid)
    }

    invariant every done in offered[..at] { exact_hourly(base, best) >= exact_hourly(base, [done]) }
    invariant exact_hourly(base, best) <= best_hourly(base, offered, stacks)

    if hourly(base, [uplift]) > hourly(base, best) { best = [uplift] }
  }

  for at, stack in stacks {
    invariant is_best(base, offered, stacks[..at], best)
    invariant exact_hourly(base, best) <= best_hourly(base, offered, stacks)

    stacked = offered.filter(uplift => stack.has(uplift.name))
    if hourly(base, stacked) > hourly(base, best) { best = stacked }
  }

  best
}

// The mean rate of these minutes, to four places. Half rounds up.
pub fn average_of(times: [(Size, Hourly)]) -> Average {
  require every (_, rate) in times { rate >= 0 }
  require times.sum(((minutes, _)) => minutes) > 0

  spec count = times.sum(((minutes, _)) => minutes)
  spec total = times.sum(((minutes, rate)) => i128(rate.units) * minutes)
  claim is_nearest_mean(result, total, count)

  divisor = i128(times.sum(((minutes, _)) => minutes)) * unit_multiplier
  exact = times.sum(((minutes, rate)) => i128(rate.units) * minutes)
  Amount.units(Int((exact + divisor / 2) / divisor))
}

// Rounds to the nearest cent, and half a cent goes to the worker.
pub fn pay_for(minutes: Size, rate: Hourly) -> Money {
  require rate >= 0

  claim is_nearest_cent(result.units, rate.units * minutes)

  nearest_cent(i128(rate.units) * minutes)
}

// The same for minutes at several rates, which are rounded together.
pub fn pay_for_all(times: [(Size, Hourly)]) -> Money {
  require every (_, rate) in times { rate >= 0 }

  claim is_nearest_cent(result.units, times.sum(((minutes, rate)) => i128(rate.units) * minutes))

  nearest_cent(times.sum(((minutes, rate)) => i128(rate.units) * minutes))
}

// Takes minutes times Hourly's units.
fn nearest_cent(exact: i128) -> Money {
  cent = hourly_cent * minutes_per_hour
  Money.units(Int((exact + cent / 2) / cent))
}
