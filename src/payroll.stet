// Works out a pay period: what each person is paid for each stretch of their time.
import ./averages { Averages }
import ./base_rates { are_rated, is_unrated }
import ./calendar { Day, Period, Weekday, week_of }
import ./invalid { Invalid }
import ./names { Name }
import ./overlaps { is_overlapping, overlap }
import ./pay_lines { PayLine, Selection }
import ./premiums { Holidays }
import ./pricing { Rate, Stack }
import ./rates { Rates }
import ./rulebook { Rules }
import ./shifts { Shift }
import ./terms { Terms, average_on, is_price_of, price }
import ./timesheet { Scope, Stretch, Timesheet }

part narrowing, specs/payroll, proofs/harms, proofs/payroll

pub data Inputs { rules: Rules, rates: Rates, holidays: Holidays, shifts: List<Shift> }

pub data Person {
  name: Name,
  is_complete: Bool,  // whether none of their shifts is held, in any department
  timesheet: Timesheet,
  averages: Averages,
  priced: List<(Stretch, Terms)>,  // the stretches that are in the period
}

pub type Payroll {
  pub readonly period: Period,
  pub readonly department: Text?,  // the only one that it has, once it's been narrowed
  pub readonly people: List<Person>,
  pub readonly lines: List<PayLine>,
}
  // Each priced minute is in the pay lines once, under its own person, department and terms.
  claim every selection: Selection {
    selection.in_lines(@lines) == selected_minutes(selection, @people)
  }
  claim every line in @lines { line.is_rounded() }

  // A department's payroll has no other department's pay line, paid time or held shift.
  claim if @department is some(only) {
    (every line in @lines { line.department == only })
      and every person in @people { person.is_only_in(only) }
  }

pub fn Payroll.is_complete(self) -> Bool {
  claim result == not any name: Text { is_incomplete(@people, name) }

  prove every person in @people {
    if not person.is_complete { is_incomplete(@people, person.name) }
  }

  @people.all(person => person.is_complete)
}

fn Payroll.new(period: Period, take people: List<Person>, stacks: [Stack]) -> Payroll {
  claim result.period == period and result.department is none and identical(result.people, people)
  claim every line in result.lines {
    any person in people { line.has_extra_for(person.name, person.priced, stacks) }
  }

  var lines = List<PayLine>()
  for person in people {
    lines.append(pay_lines.gather(person.name, person.priced, stacks))
  }

  Payroll { period, department: none, people, lines }
}

// It fails with all of this person's shifts that lack a rate.
fn Person.new(name: Name, own: [Shift], inputs: Inputs, period: Period) -> Person {
  proved require identical(own, inputs.shifts_of(name))

  claim if fails { inputs.lacks_rate(period) }
  claim if succeeds { result.name == name and result.is_right(inputs, period) }

  rules = inputs.rules
  built = timesheet.build(own, rules, inputs.holidays, period)
  weeks = averages.weeks_needed(built.stretches, rules, period)
  paid_or_averaged = built.stretches.filter(stretch => {
    period.has(stretch.day) or weeks.has(week_of(stretch.day, rules.thresholds.week_starts))
  })

  prove identical(paid_or_averaged, averages.needing_rates(built.stretches, rules, period))
  proof rate_is_lacking(inputs, period, name, built)
  rated = base_rates.look_up(name, paid_or_averaged, inputs.rates)
  weekly = averages.by_week(rated, weeks, rules)
  proof averages.averages_of_rated(
    name, built.stretches, rules, inputs.rates, period, rated, weeks, weekly,
  )
  spec looked_up = rated
  priced = price(rated, weekly, rules, period)
  proof priced_from_rated(inputs, period, name, built.stretches, weekly, looked_up, priced)
  Person { name, is_complete: built.held.is_empty(), timesheet: built, averages: weekly, priced }
}

fn missing_rates(take unrated: List<Shift>) -> Invalid {
  var in_order = unrated
  in_order.sort_by(shift => shift.line)
  in_order.dedup_by(shift => shift.line)
  Invalid {
    problems: in_order.map(shift => {
      "line {shift.line}: {shift.person} has no rate for this shift in {shift.department}"
    }),
  }
}

// It fails if a minute to be paid or averaged has no rate. The problems are about the shifts file.
pub fn work_out(inputs: Inputs, period: Period) -> Payroll {
  claim if fails { inputs.lacks_rate(period) }
  claim if succeeds { result.department is none }
  claim if succeeds {
    result.period == period and every person in result.people { person.is_right(inputs, period) }
  }

  // Every minute that I worked in the period is in my pay lines once, unless its shift overlaps.
  claim if succeeds {
    every name: Text, department: Text? {
      Selection { person: name, department }.in_lines(result.lines)
        == inputs.minutes_due(period, name, department)
    }
  }

  // I'm marked incomplete exactly when I have an overlap on a day that counts toward the period.
  claim if succeeds {
    every name: Text {
      is_incomplete(result.people, name) == inputs.has_overlap(period, name)
    }
  }

  // A line's extra is what overtime added to the best pay that its minutes would otherwise have
  // had.
  claim if succeeds {
    every line in result.lines {
      any person in result.people {
        line.has_extra_for(person.name, person.priced, inputs.rules.stacks)
      }
    }
  }

  var people = List<Person>(), unrated = List<Shift>()
  by_person = inputs.shifts.group_by(shift => shift.person)
  prove every shift in inputs.shifts { by_person.has(shift.person) }
  prove every who: Text { by_person.has(who) or inputs.shifts_of(who).size == 0 }
  for name, own in by_person {
    invariant every person in people { person.is_right(inputs, period) }
    invariant if unrated.is_empty() {
      (every who: Text, department: Text? {
        selected_minutes(Selection { person: who, department }, people)
          == if _rest.has(who) { 0 } else { inputs.minutes_due(period, who, department) }
      })
        and every who: Text {
          is_incomplete(people, who) == (not _rest.has(who) and inputs.has_overlap(period, who))
        }
    } else {
      inputs.lacks_rate(period)
    }

    // The others are still worked out, so that one refusal lists every missing rate.
    person = Person(name, own, inputs, period) catch missing {
      unrated.extend(missing.shifts)
      continue
    }

    proof complete_unless_overlapping(inputs, period, person)
    prove every department: Text? {
      Selection { person: name, department }.in_priced(name, person.priced)
        == inputs.minutes_due(period, name, department)
    } by {
      priced_minutes(inputs, period, person, department)
    }

    if person.priced.is_empty() and person.is_complete { continue }
    people.push(person)
  }

  if not unrated.is_empty() { fail missing_rates(unrated) }
  people.sort_by(person => person.name.lower_ascii())
  Payroll(period, people, inputs.rules.stacks)
}
