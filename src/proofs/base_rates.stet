// The step from all of the time that was looked up to some of it.
part of base_rates

pub proof fn part_is_rated(
  name: Str,
  stretches: [Stretch],
  rates: Rates,
  rated: [(Stretch, Rate)],
  is_looked_up: fn(Stretch) -> Bool,
  is_in_part: fn(Stretch) -> Bool,
) {
  require are_rated(name, stretches.filter(is_looked_up), rates, rated)
  require every stretch in stretches { is_looked_up(stretch) or not is_in_part(stretch) }

  claim are_rated(
    name,
    stretches.filter(is_in_part),
    rates,
    rated.filter(((stretch, _)) => is_in_part(stretch)),
  )
}
