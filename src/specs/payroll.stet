// The terms in which a payroll's claims are stated. None of this runs.
part of payroll

// A way to pick out some of the paid time. A field that's none picks any.
pub data Selection {
  person: Text? = none,
  department: Text? = none,
  terms: Terms? = none,
  only_overtime: Bool = false,
}

pub spec fn Selection.has(self, person: Str, department: Str, terms: Terms) -> Bool {
  (@person is none or @person == person)
    and (@department is none or @department == department)
    and (@terms is none or @terms == terms)
    and (terms.overtime is not none or not @only_overtime)
}

pub spec fn Selection.in_lines(self, lines: [PayLine]) -> Int {
  lines.sum(line => if @has(line.person, line.department, line.terms) { line.minutes } else { 0 })
}

pub spec fn Selection.in_priced(self, person: Str, priced: [(Stretch, Terms)]) -> Int {
  priced.sum(((stretch, terms)) => if @has(person, stretch.shift.department, terms) {
    stretch.minutes
  } else {
    0
  })
}

pub spec fn Selection.in_people(self, people: [Person]) -> Int {
  people.sum(person => @in_priced(person.name, person.priced))
}

// Whether the line's pay is its minutes times its hourly rate, to the nearest cent.
pub spec fn PayLine.is_rounded(self) -> Bool {
  -30_000_000 < @pay.units * 60_000_000 - @terms.hourly.units * @minutes <= 30_000_000
}

// What may raise a stretch's pay, which is its overtime and its premiums.
spec fn offered_for(stretch: Stretch) -> [Uplift] {
  due = stretch.overtime else return stretch.premiums
  [Uplift { name: "overtime", multiplier: due.multiplier }] + stretch.premiums
}

// Whether `terms` keep the stretch's overtime, and pay the best that it's offered and nothing else.
spec fn is_price_of(stretch: Stretch, stacks: [Stack], terms: Terms) -> Bool {
  terms.overtime == stretch.overtime
    and pricing.is_best(terms.base, offered_for(stretch), stacks, terms.paid)
    and terms.hourly.units == pricing.exact_hourly(terms.base, terms.paid)
}
