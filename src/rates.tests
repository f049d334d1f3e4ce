import ./invalid { Invalid }

fn parse_rows(rows: Str) -> Rates {
  var names = Names.new()
  parse("person,department,from,rate\n{rows}", edit names)
}

test "the rate is the department's own if it has one, and the latest that has begun" {
  rates = parse_rows("""
    Ann,,1970-01-21,22
    Ann,,,20
    Ann,Bar,1970-01-11,18.125
    Bo,Bar,1970-01-11,15
    """)
  expect rates.find("Ann", "Shop", 19) == 20
  expect rates.find("Ann", "Shop", 20) == 22
  expect rates.find("Ann", "Bar", 9) == 20
  expect rates.find("Ann", "Bar", each(10, 20)) == 18.125
  expect rates.find("Bo", "Bar", 9) is none
  expect rates.find("Bo", "Shop", 10) is none
  expect rates.find("Cy", "Bar", 10) is none
}

test "a rate has to be a plain number in range" {
  cell = each("-1", "$20", "1.23E+05", "1000001", "20.00001", ".")
  expect parse_rows("Ann,,,{cell}") fails Invalid {
    problems: ["line 2: rate \"{cell}\" isn't a number from 0 to 1000000 with up to 4 places"],
  }
}

test "two rates for the same work are refused" {
  from = each("", "2027-01-04")
  (department, again) = each(("Bar", "bar"), ("", ""))
  expect parse_rows("Ann,{department},{from},20\nANN,{again},{from},21") fails Invalid {
    problems: ["line 3: Ann already has a rate with this department and date"],
  }
}
