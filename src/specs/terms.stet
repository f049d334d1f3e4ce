// The words in which the claims about a stretch's price are stated. None of this runs.
part of terms

// What may raise a stretch's pay, which is its overtime and its premiums.
spec fn offered_for(stretch: Stretch, average: Average?) -> [Uplift] {
  due = stretch.overtime else return stretch.premiums
  if due.multiplier == 1 { return [Uplift { name: "overtime" }] + stretch.premiums }
  [Uplift { name: "overtime", multiplier: due.multiplier, average }] + stretch.premiums
}

// Whether `terms` have the stretch's overtime rule, and pay just the best that it's offered.
pub spec fn is_price_of(
  stretch: Stretch,
  average: Average?,
  stacks: [Stack],
  terms: Terms,
) -> Bool {
  terms.overtime == stretch.overtime?.rule
    and pricing.is_best(terms.base, offered_for(stretch, average), stacks, terms.paid)
    and terms.hourly.units == pricing.exact_hourly(terms.base, terms.paid)
}

// Whether `cents` is what this time would be paid at the best rates that its premiums and the
// stacks allow, with no overtime and with the sum rounded once.
pub spec fn is_pay_without_overtime(
  cents: Int,
  priced: [(Stretch, Terms)],
  stacks: [Stack],
) -> Bool {
  opaque
  exact = priced.sum(((stretch, terms)) => {
    pricing.best_hourly(terms.base, stretch.premiums, stacks) * stretch.minutes
  })

  is_nearest_cent(cents, exact)
}

pub spec fn average_on(day: Day, rules: Rules, weekly: Averages) -> Average? {
  weekly.get(week_of(day, rules.thresholds.week_starts))?.rate
}
