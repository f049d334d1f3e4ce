// Prices a minute at a base rate of 20, and names what was paid.
fn price(offered: [Str], stacks: [Stack], average: Average? = none) -> Text {
  known = [
    Uplift { name: "overtime", multiplier: 1.5, average },
    Uplift { name: "holiday", multiplier: 2 },
    Uplift { name: "weekend", multiplier: 1.5 },
    Uplift { name: "night", per_hour: 2 },
  ]
  best = best_uplifts(20, known.filter(uplift => offered.has(uplift.name)), stacks)
  "{hourly(20, best).text().without_trailing_zeros()} {best.map(uplift => uplift.name).join("+")}"
}

test "without a stack, the best single uplift is paid" {
  expect price([], []) == "20 "
  expect price(["night"], []) == "22 night"
  expect price(["overtime", "holiday", "night"], []) == "40 holiday"
  expect price(["overtime", "weekend"], []) == "30 overtime"
}

test "stacked multipliers add, and apply to amounts per hour" {
  expect price(["overtime", "holiday"], [["overtime", "holiday"]]) == "50 overtime+holiday"
  expect price(["overtime", "night"], [["overtime", "weekend", "night"]]) == "33 overtime+night"
}

test "two stacks don't join through what they share" {
  stacks: List<Stack> = [["overtime", "night"], ["holiday", "night"]]
  expect price(["overtime", "holiday", "night"], stacks) == "44 holiday+night"
}

test "a stack loses to a better uplift that isn't in it" {
  expect price(["overtime", "holiday", "night"], [["overtime", "night"]]) == "40 holiday"
}

test "overtime at an average adds to what the base rate and its stacked premiums pay" {
  expect price(["overtime"], [], 30) == "35 overtime"
  expect price(["overtime"], [], 10) == "25 overtime"
  expect price(["overtime", "night"], [["overtime", "night"]], 30) == "37 overtime+night"

  all: List<Stack> = [["overtime", "holiday", "night"]]
  expect price(["overtime", "holiday", "night"], all, 30) == "59 overtime+holiday+night"
}

test "the average decides whether overtime beats a premium, and overtime wins a tie" {
  expect price(["overtime", "holiday"], [], 39.9999) == "40 holiday"
  expect price(["overtime", "holiday"], [], 40) == "40 overtime"
  expect price(["overtime", "holiday"], [], 50) == "45 overtime"
}

test "an average is weighted by minutes, and rounded once, half up" {
  expect average_of([(2400, 30), (480, 15)]) == 27.5
  expect average_of([(420, 15), (540, 15.1)]) == 15.0563  // It's 15.05625.
  expect average_of([(1, 15.00004999)]) == 15
  expect average_of([(1, 15.00005), (1, 15.00004)]) == 15
}

test pay_for {
  0, 20     => 0
  90, 20    => 30
  1, 20     => 0.33
  2, 20     => 0.67
  30, 15.01 => 7.51
}
