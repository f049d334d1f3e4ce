// The terms in which the claims about a minute's pay are stated. None of this runs.
part of pricing

pub spec fn exact_hourly(base: Rate, uplifts: [Uplift]) -> Int {
  (base.units + uplifts.sum(uplift => uplift.per_hour.units)) * (
    times_one + uplifts.sum(uplift => part_of_own(uplift))
  ) + uplifts.sum(uplift => added_by_average(uplift))
}

spec fn part_of_own(uplift: Uplift) -> Int {
  if uplift.average is none { uplift.multiplier.units - times_one } else { 0 }
}

spec fn added_by_average(uplift: Uplift) -> Int {
  claim result >= 0

  average = uplift.average else return 0
  average.units * (uplift.multiplier.units - times_one)
}

pub spec fn may_stack(stacks: [Stack], uplifts: [Uplift]) -> Bool {
  uplifts.size <= 1 or any stack in stacks { uplifts.all(uplift => stack.has(uplift.name)) }
}

spec fn stacked_hourly(base: Rate, offered: [Uplift], stack: [Text]) -> Int {
  exact_hourly(base, offered.filter(uplift => stack.has(uplift.name)))
}

// Whether `paid` is the choice from `offered` that pays most, of those that may be paid together.
pub spec fn is_best(base: Rate, offered: [Uplift], stacks: [Stack], paid: [Uplift]) -> Bool {
  pays = exact_hourly(base, paid)
  (every uplift in paid { offered.has(uplift) })
    and (every uplift in paid {
      paid.count(each => each == uplift) <= offered.count(each => each == uplift)
    })
    and may_stack(stacks, paid)
    and (every uplift in offered { pays >= exact_hourly(base, [uplift]) })
    and (every stack in stacks { pays >= stacked_hourly(base, offered, stack) })
    and pays >= as_hourly(base)
    and (paid.size == 0 or pays > as_hourly(base))  // Time is premium only if it's paid more.
}

spec fn highest(floor: Int, rates: [Int]) -> Int {
  claim floor <= result and every rate in rates { rate <= result }
  claim result == floor or rates.has(result)

  last = rates.last() else return floor
  max(highest(floor, rates[..rates.size - 1]), last)
}

// The most that an hour can be paid: at the base rate, with one uplift, or with one stack of them.
pub spec fn best_hourly(base: Rate, offered: [Uplift], stacks: [Stack]) -> Int {
  singly = highest(as_hourly(base), offered.map(uplift => exact_hourly(base, [uplift])))
  highest(singly, stacks.map(stack => stacked_hourly(base, offered, stack)))
}
