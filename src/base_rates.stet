// Gives each stretch its base rate. A missing rate is found only here, before anything is priced
// or averaged.
import ./pricing { Rate }
import ./rates { Rates }
import ./shifts { Shift }
import ./timesheet { Stretch }

part specs/base_rates, proofs/base_rates

// The shift of each stretch that has no rate.
pub data Unrated { shifts: List<Shift> } where shifts.size > 0

pub fn look_up(name: Str, take stretches: List<Stretch>, rates: Rates) -> List<(Stretch, Rate)> {
  claim fails == stretches.any(stretch => is_unrated(name, stretch, rates))
  claim if succeeds { are_rated(name, stretches, rates, result) }

  var rated = List<(Stretch, Rate)>(), unrated = List<Shift>()
  for stretch in take stretches {
    if rates.find(name, stretch.shift.department, stretch.day) is some(base) {
      rated.push((stretch, base))
    } else {
      unrated.push(stretch.shift)
    }
  }

  if not unrated.is_empty() { fail Unrated { shifts: unrated } }
  rated
}
