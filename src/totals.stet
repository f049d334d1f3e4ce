// Adds up pay lines.
import ./pay_lines { PayLine }
import ./pricing { Money }
import ./terms { Category }

// The first three are minutes.
pub data Totals { regular: Int = 0, overtime: Int = 0, premium: Int = 0, pay: Money = 0 }

pub fn Totals.minutes(self) -> Int {
  claim result == all_minutes(self)

  @regular + @overtime + @premium
}

fn Totals.add(edit self, line: PayLine) {
  match line.terms.category() {
    :regular => @regular += line.minutes
    :overtime => @overtime += line.minutes
    :premium => @premium += line.minutes
  }

  @pay += line.pay
}

spec fn all_minutes(totals: Totals) -> Int { totals.regular + totals.overtime + totals.premium }

// This spells out the categories, so that a slip in `Terms.category` can't move a column unnoticed.
spec fn minutes_as(category: Category, line: PayLine) -> Int {
  is_in_category = match category {
    :regular => line.terms.overtime is none and line.terms.paid.size == 0
    :overtime => line.terms.overtime is not none
    :premium => line.terms.overtime is none and line.terms.paid.size > 0
  }

  if is_in_category { line.minutes } else { 0 }
}

// Whether each column of `totals` has just what these lines put in it.
spec fn is_total_of(totals: Totals, lines: [PayLine]) -> Bool {
  totals.regular == lines.sum(line => minutes_as(:regular, line))
    and totals.overtime == lines.sum(line => minutes_as(:overtime, line))
    and totals.premium == lines.sum(line => minutes_as(:premium, line))
    and totals.pay.units == lines.sum(line => line.pay.units)
}

pub fn overall(lines: [PayLine]) -> Totals {
  claim is_total_of(result, lines)
  claim all_minutes(result) == lines.sum(line => line.minutes)
  claim result.pay.units == lines.sum(line => line.pay.units)

  var totals = Totals {}
  for line in lines { totals.add(line) }
  totals
}

pub type Grouping = person | department

fn group_of(line: PayLine, grouping: Grouping) -> Str {
  match grouping {
    :person => line.person
    :department => line.department
  }
}

spec fn is_in_row(line: PayLine, grouping: Grouping, name: Str) -> Bool {
  if grouping is :person { line.person == name } else { line.department == name }
}

spec fn row_sum(
  lines: [PayLine],
  grouping: Grouping,
  name: Str,
  amount: fn(PayLine) -> Int,
) -> Int {
  lines.sum(line => if is_in_row(line, grouping, name) { amount(line) } else { 0 })
}

// Whether each column of `totals` has just what this person's or department's lines put in it.
spec fn is_row_of(totals: Totals, lines: [PayLine], grouping: Grouping, name: Str) -> Bool {
  totals.regular == row_sum(lines, grouping, name, line => minutes_as(:regular, line))
    and totals.overtime == row_sum(lines, grouping, name, line => minutes_as(:overtime, line))
    and totals.premium == row_sum(lines, grouping, name, line => minutes_as(:premium, line))
    and totals.pay.units == row_sum(lines, grouping, name, line => line.pay.units)
}

pub fn grouped(lines: [PayLine], grouping: Grouping) -> Map<Text, Totals> {
  claim every name: Text {
    result.has(name) == lines.any(line => is_in_row(line, grouping, name))
  }

  claim every name: Text {
    is_row_of(result.get(name) else Totals {}, lines, grouping, name)
  }

  // However the lines are grouped, no minute and no cent is lost or counted twice.
  claim result.values().sum(totals => all_minutes(totals)) == lines.sum(line => line.minutes)
  claim result.values().sum(totals => totals.pay.units) == lines.sum(line => line.pay.units)

  var groups = Map<Text, Totals>()
  for line in lines {
    groups.get_or_insert(group_of(line, grouping), Totals {}).add(line)
  }

  groups
}
