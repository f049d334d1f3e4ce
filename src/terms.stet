// Prices stretches of time, from their base rates, overtime and premiums.
import ./averages { Averages }
import ./calendar { Day, Period, week_of }
import ./overtime { Rule }
import ./pricing { Average, Hourly, Money, Rate, Stack, Uplift }
import ./rulebook { Rules }
import ./specs/units { as_hourly, is_nearest_cent, times_one }
import ./timesheet { Stretch }

part specs/terms

pub type Category = regular | overtime | premium

// How a minute is paid. A difference here makes another pay line, so it has nothing that's unpaid.
pub data Terms { base: Rate, overtime: Rule?, paid: List<Uplift>, hourly: Hourly }

pub fn Terms.category(self) -> Category {
  if @overtime is not none { :overtime } else if @paid.is_empty() { :regular } else { :premium }
}

fn terms_of(stretch: Stretch, base: Rate, average: Average?, rules: Rules) -> Terms {
  claim result.base == base and is_price_of(stretch, average, rules.stacks, result)

  // Time that's reported as regular is paid the base rate, and premium time is paid more.
  claim if result.category() is :regular { result.hourly.units == as_hourly(base) }
  claim if result.category() is :premium { result.hourly.units > as_hourly(base) }

  // No time is paid less than the base rate, and overtime adds at least its multiplier's part.
  claim result.hourly.units >= as_hourly(base)
  claim if stretch.overtime is some(due) {
    result.hourly.units
      >= as_hourly(base) + (average?.units else base.units) * (due.multiplier.units - times_one)
  }

  // Time that isn't overtime is paid the same, whatever the average.
  claim if stretch.overtime is none {
    result.hourly.units == pricing.best_hourly(base, stretch.premiums, rules.stacks)
  }

  // Being overtime never lowers what a minute is paid.
  claim result.hourly.units >= pricing.best_hourly(base, stretch.premiums, rules.stacks)

  var offered = List<Uplift>()
  if stretch.overtime is some(due) {
    // At a multiplier of 1 the average is neither paid nor shown, so it mustn't split a pay line.
    offered.push(Uplift {
      name: rulebook.overtime_name,
      multiplier: due.multiplier,
      average: if due.multiplier > 1 { average } else { none },
    })
  }

  offered.extend(stretch.premiums)
  paid = pricing.best_uplifts(base, offered, rules.stacks)
  if stretch.overtime is not none {
    proof pricing.extra_never_pays_less(base, offered[0], stretch.premiums, rules.stacks, paid)
  }

  Terms { base, overtime: stretch.overtime?.rule, paid, hourly: pricing.hourly(base, paid) }
}

// Prices the time that's in the period. The rest of `rated` was there only to be averaged.
pub fn price(
  take rated: List<(Stretch, Rate)>,
  weekly: Averages,
  rules: Rules,
  period: Period,
) -> List<(Stretch, Terms)> {
  claim identical(
    result.map(((stretch, terms)) => (stretch, terms.base)),
    rated.filter(((stretch, _)) => period.has(stretch.day)),
  )
  claim every (stretch, terms) in result {
    is_price_of(stretch, average_on(stretch.day, rules, weekly), rules.stacks, terms)
  }

  var priced = List<(Stretch, Terms)>()
  for (stretch, base) in take rated {
    if not period.has(stretch.day) { continue }
    average = weekly.get(week_of(stretch.day, rules.thresholds.week_starts))?.rate
    terms = terms_of(stretch, base, average, rules)
    priced.push((stretch, terms))
  }

  priced
}

// What this time would be paid if none of it were overtime.
pub fn pay_without_overtime(priced: [(Stretch, Terms)], stacks: [Stack]) -> Money {
  claim is_pay_without_overtime(result.units, priced, stacks)

  pricing.pay_for_all(priced.map(((stretch, terms)) => {
    paid = pricing.best_uplifts(terms.base, stretch.premiums, stacks)
    (stretch.minutes, pricing.hourly(terms.base, paid))
  }))
}
