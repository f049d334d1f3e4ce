// Adds up pay lines.
import ./payroll { PayLine }
import ./pricing { Money }

// The first three are minutes.
pub data Totals { regular: Int = 0, overtime: Int = 0, premium: Int = 0, pay: Money = 0 }

pub fn Totals.minutes(self) -> Int { @regular + @overtime + @premium }

fn Totals.add(edit self, line: PayLine) {
  match line.terms.category() {
    :regular => @regular += line.minutes
    :overtime => @overtime += line.minutes
    :premium => @premium += line.minutes
  }

  @pay += line.pay
}

spec fn all_minutes(totals: Totals) -> Int { totals.regular + totals.overtime + totals.premium }

pub fn overall(lines: [PayLine]) -> Totals {
  claim all_minutes(result) == lines.sum(line => line.minutes)
  claim result.pay.units == lines.sum(line => line.pay.units)

  var totals = Totals {}
  for line in lines { totals.add(line) }
  totals
}

pub type Grouping = person | department

fn group_of(line: PayLine, grouping: Grouping) -> Str {
  match grouping {
    :person => line.person
    :department => line.department
  }
}

pub fn grouped(lines: [PayLine], grouping: Grouping) -> Map<Text, Totals> {
  // However the lines are grouped, no minute and no cent is lost or counted twice.
  claim result.values().sum(totals => all_minutes(totals)) == lines.sum(line => line.minutes)
  claim result.values().sum(totals => totals.pay.units) == lines.sum(line => line.pay.units)

  var groups = Map<Text, Totals>()
  for line in lines {
    groups.get_or_insert(group_of(line, grouping), Totals {}).add(line)
  }

  groups
}
