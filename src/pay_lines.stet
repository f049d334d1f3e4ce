// Gathers a person's priced time into pay lines.
import ./names { Name }
import ./overtime { Rule }
import ./pricing { Hourly, Money, Rate, Stack, Uplift }
import ./specs/units { is_nearest_cent }
import ./terms { Terms, is_pay_without_overtime, pay_without_overtime }
import ./timesheet { Stretch }

part specs/pay_lines, proofs/pay_lines

// All of the time that a person worked in one department on the same terms. Pay is rounded here and
// nowhere else, so it doesn't depend on how the time was cut into shifts.
pub data PayLine {
  person: Name,
  department: Name,
  terms: Terms,
  minutes: Size,
  pay: Money,
  overtime_extra: Money,  // the part of `pay` that's there only because the time was overtime
}

fn PayLine.new(
  person: Name,
  department: Name,
  terms: Terms,
  minutes: Size,
  without_overtime: Money,
) -> PayLine {
  claim result.person == person and result.department == department
  claim result.minutes == minutes and result.terms == terms
  claim result.pay == pricing.pay_for(minutes, terms.hourly) and result.is_rounded()
  claim result.overtime_extra == result.pay - without_overtime

  pay = pricing.pay_for(minutes, terms.hourly)
  PayLine { person, department, terms, minutes, pay, overtime_extra: pay - without_overtime }
}

pub fn gather(person: Name, priced: [(Stretch, Terms)], stacks: [Stack]) -> List<PayLine> {
  claim every selection: Selection {
    selection.in_lines(result) == selection.in_priced(person, priced)
  }

  claim every line in result { line.is_rounded() }
  claim every line in result { line.has_extra_for(person, priced, stacks) }

  // Time that's paid alike isn't split between lines, so it's rounded once.
  claim result.all_distinct(line => line.as_shown())

  by_kind = priced.group_by(((stretch, terms)) => (stretch.shift.department, terms))
  prove every selection: Selection {
    selection.in_kinds(person, by_kind.entry_list()) == selection.in_priced(person, priced)
  } by {
    kinds_add_up(selection, person, priced, by_kind)
  }

  var lines = List<PayLine>()
  for (department, terms), alike in by_kind {
    invariant every line in lines { not _rest.has((line.department, line.terms)) }
    invariant lines.all_distinct(line => line.as_shown())
    invariant every selection: Selection {
      selection.in_lines(lines) + selection.in_kinds(person, _rest.entry_list())
        == selection.in_priced(person, priced)
    }

    prove identical(alike, priced_at(priced, department, terms))
    minutes = alike.sum(((stretch, _)) => stretch.minutes)
    prove every selection: Selection {
      selection.in_priced(person, alike)
        == if selection.has(person, department, terms) { minutes } else { 0 }
    } by {
      picks_all_or_none(selection, person, department, terms, alike)
    }

    lines.push(PayLine(person, department, terms, minutes, pay_without_overtime(alike, stacks)))
  }

  lines.sorted_by(line => (line.department[..], Int(line.terms.category()), line.terms.hourly))
}
