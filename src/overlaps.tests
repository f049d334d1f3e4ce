fn overlaps_among(hours: [(Int, Int)]) -> List<Size?> {
  find(hours.map(((start, end)) => {
    Shift { line: 2, person: "Ann", department: "Bar", start: start * 60, end: end * 60 }
  }))
}

test "shifts that only touch don't overlap" {
  expect overlaps_among([]).is_empty()
  expect overlaps_among([(9, 12), (12, 17)]) == [none, none]
}

test "both shifts of an overlap are found, and no others" {
  expect overlaps_among([(1, 2), (9, 13), (12, 17), (17, 18)]) == [none, 2, 1, none]
  expect overlaps_among([(9, 17), (9, 17)]) == [1, 0]
}

test "a long shift overlaps every shift inside it" {
  expect overlaps_among([(0, 20), (1, 2), (5, 6), (20, 21)]) == [1, 0, 0, none]
}
