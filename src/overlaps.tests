fn held_among(hours: [(Int, Int)]) -> List<Bool> {
  find_held(hours.map(((start, end)) => {
    Shift { line: 2, person: "Ann", department: "Bar", start: start * 60, end: end * 60 }
  }))
}

test "shifts that only touch aren't held" {
  expect held_among([]).is_empty()
  expect held_among([(9, 12), (12, 17)]) == [false, false]
}

test "both shifts of an overlap are held, and no others" {
  expect held_among([(1, 2), (9, 13), (12, 17), (17, 18)]) == [false, true, true, false]
  expect held_among([(9, 17), (9, 17)]) == [true, true]
}

test "a long shift holds every shift inside it" {
  expect held_among([(0, 20), (1, 2), (5, 6), (20, 21)]) == [true, true, true, false]
}
