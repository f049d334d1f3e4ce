// The units in which claims are stated. None of this runs. The code has its own numbers, in
// pricing.stet, so that one slip can't change both.
import ../pricing { Amount }

// A multiplier has four places, so this is a multiplier of 1.
pub const times_one = 10_000

// Exact pay is an Hourly's units times minutes. An Hourly has six more places than Money, and an
// hour has 60 minutes.
const exact_cent = 1_000_000 * 60

// An amount an hour, in an Hourly's units.
pub spec fn as_hourly(amount: Amount) -> Int { amount.units * times_one }

// Whether `cents` is this exact pay, rounded half up.
pub spec fn is_nearest_cent(cents: Int, exact: Int) -> Bool {
  -(exact_cent / 2) < cents * exact_cent - exact <= exact_cent / 2
}

// Whether `mean` is this exact pay divided by its minutes, and rounded half up.
pub spec fn is_nearest_mean(mean: Amount, exact: Int, minutes: Int) -> Bool {
  -(times_one / 2) * minutes < as_hourly(mean) * minutes - exact <= times_one / 2 * minutes
}
