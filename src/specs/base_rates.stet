// The terms in which the claims about base rates are stated. None of this runs.
part of base_rates

pub spec fn is_unrated(name: Str, stretch: Stretch, rates: Rates) -> Bool {
  rates.is_rate_for(name, stretch.shift.department, stretch.day, none)
}

// Whether `base` is the rate that's found for this stretch, and is the one in effect for it.
pub spec fn is_base_of(name: Str, stretch: Stretch, rates: Rates, base: Rate) -> Bool {
  if rates.find(name, stretch.shift.department, stretch.day) returns some(found) {
    return found == base and rates.is_rate_for(name, stretch.shift.department, stretch.day, base)
  }

  false
}

// Whether `rated` is just these stretches, each with its base rate.
pub spec fn are_rated(
  name: Str,
  stretches: [Stretch],
  rates: Rates,
  rated: [(Stretch, Rate)],
) -> Bool {
  identical(rated.map(((stretch, _)) => stretch), stretches)
    and every (stretch, base) in rated { is_base_of(name, stretch, rates, base) }
}
