// Why no other choice of uplifts pays more than the best one.
part of pricing

// The harm, stated without the search: that some choice which the rules allow would have paid more.
pub proof fn no_choice_pays_more(
  base: Rate,
  offered: [Uplift],
  stacks: [Stack],
  paid: [Uplift],
  is_chosen: fn(Uplift) -> Bool,
) {
  spec chosen = offered.filter(is_chosen)

  require is_best(base, offered, stacks, paid), may_stack(stacks, chosen)

  claim exact_hourly(base, paid) >= exact_hourly(base, chosen)

  if chosen.size == 1 { prove identical(chosen, [chosen[0]]) }
  if stacks.first_where(stack => chosen.all(uplift => stack.has(uplift.name))) is some(stack) {
    more_pays_more(base, offered, is_chosen, uplift => stack.has(uplift.name))
  }
}

proof fn more_pays_more(
  base: Rate,
  offered: [Uplift],
  fewer: fn(Uplift) -> Bool,
  more: fn(Uplift) -> Bool,
) {
  require every uplift in offered { more(uplift) or not fewer(uplift) }

  claim exact_hourly(base, offered.filter(fewer)) <= exact_hourly(base, offered.filter(more))

  // Each of the rate's three sums can only grow.
  prove 0
    <= offered.filter(fewer).sum(uplift => uplift.per_hour.units)
    <= offered.filter(more).sum(uplift => uplift.per_hour.units)
  prove 0
    <= offered.filter(fewer).sum(uplift => part_of_own(uplift))
    <= offered.filter(more).sum(uplift => part_of_own(uplift))
  prove offered.filter(fewer).sum(uplift => added_by_average(uplift))
    <= offered.filter(more).sum(uplift => added_by_average(uplift))
}

// The best choice with `extra` on offer pays at least as much as the best without it.
pub proof fn extra_never_pays_less(
  base: Rate,
  extra: Uplift,
  offered: [Uplift],
  stacks: [Stack],
  paid: [Uplift],
) {
  require is_best(base, [extra] + offered, stacks, paid)

  claim exact_hourly(base, paid) >= best_hourly(base, offered, stacks)

  prove every stack in stacks {
    stacked_hourly(base, [extra] + offered, stack) >= stacked_hourly(base, offered, stack)
  } by {
    spec others = offered.filter(uplift => stack.has(uplift.name))
    prove identical(
      ([extra] + offered).filter(uplift => stack.has(uplift.name)),
      if stack.has(extra.name) { [extra] + others } else { others },
    )
    prove exact_hourly(base, [extra] + others) >= exact_hourly(base, others)
  }
}
