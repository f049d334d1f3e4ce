// The terms in which the claims about pay lines are stated. None of this runs.
part of pay_lines

// A way to pick out some of the paid time. A field that's none picks any.
pub data Selection {
  person: Text? = none,
  department: Text? = none,
  terms: Terms? = none,
  only_overtime: Bool = false,
}

pub spec fn Selection.has(self, person: Str, department: Str, terms: Terms) -> Bool {
  (@person is none or @person == person)
    and (@department is none or @department == department)
    and (@terms is none or @terms == terms)
    and (terms.overtime is not none or not @only_overtime)
}

pub spec fn Selection.in_lines(self, lines: [PayLine]) -> Int {
  lines.sum(line => if @has(line.person, line.department, line.terms) { line.minutes } else { 0 })
}

pub spec fn Selection.in_priced(self, person: Str, priced: [(Stretch, Terms)]) -> Int {
  priced.sum(((stretch, terms)) => if @has(person, stretch.shift.department, terms) {
    stretch.minutes
  } else {
    0
  })
}

// Whether the line's pay is its minutes times its hourly rate, to the nearest cent.
pub spec fn PayLine.is_rounded(self) -> Bool {
  is_nearest_cent(@pay.units, @terms.hourly.units * @minutes)
}

// The time that belongs in one of a person's pay lines.
spec fn priced_at(priced: [(Stretch, Terms)], department: Str, terms: Terms) -> [(Stretch, Terms)] {
  priced.filter(((stretch, own)) => stretch.shift.department == department and own == terms)
}

// Whether the line's extra is its pay, less the pay without overtime of just its own time.
pub spec fn PayLine.has_extra_for(
  self,
  person: Str,
  priced: [(Stretch, Terms)],
  stacks: [Stack],
) -> Bool {
  own = priced_at(priced, @department, @terms)
  @person == person and is_pay_without_overtime(@pay.units - @overtime_extra.units, own, stacks)
}

// What tells one of a person's lines from another on a payslip. It's spelled out, so that a new
// field of Terms can't split a line unnoticed.
spec fn PayLine.as_shown(self) -> (Text, Rate, Rule?, List<Uplift>, Hourly) {
  (@department, @terms.base, @terms.overtime, @terms.paid, @terms.hourly)
}

pub spec fn Selection.allows(self, department: Str) -> Bool {
  @department is none or @department == department
}

pub spec fn Selection.within(self, department: Text) -> Selection {
  Selection { ..self, department }
}
