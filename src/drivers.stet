// Works out which departments drove the overtime.
//
// Overtime is paid by the department that has a person once they're past a threshold, which may not
// be the one that took them there. So it's also shared out by the hours that led up to it.
import ./calendar { Day, week_of }
import ./overtime { Rule, Thresholds }
import ./pay_lines { PayLine, Selection }
import ./payroll { Payroll, Person, selected_minutes }
import ./pricing { Money }
import ./timesheet { Stretch }

part specs/drivers

type WholeMinutes = Decimal(0)

// All but `extra_cost` are minutes. Only `driven` goes by the hours that led up to the overtime.
pub data Driver {
  daily: Int = 0,
  weekly: Int = 0,
  consecutive: Int = 0,
  extra_cost: Money = 0,
  driven: Int = 0,
}

pub fn Driver.worked(self) -> Int { @daily + @weekly + @consecutive }

// The minutes in each department that counted toward `rule`, until its overtime on `day` ended.
fn lead_up(
  by_day: Map<Day, List<Stretch>>,
  thresholds: Thresholds,
  rule: Rule,
  day: Day,
) -> Map<Text, Int> {
  first = match rule {
    :daily => day
    :weekly => week_of(day, thresholds.week_starts)
    :consecutive => day - (thresholds.consecutive else panic("its rule was applied")).after_days
  }

  today = by_day.get(day) else panic("the day has overtime")
  last =
    today.last_where(stretch => stretch.overtime?.rule == rule) else panic("its rule was applied")

  var minutes = Map<Text, Int>()
  for earlier in first..=day {
    for stretch in by_day.get(earlier) else continue {
      if stretch.start > last.start { break }
      if rule is :weekly and not overtime.counts_toward_week(stretch.overtime) { continue }
      minutes.get_or_insert(stretch.shift.department, 0) += stretch.minutes
    }
  }

  minutes
}

// Returns the minutes of a person's overtime under each rule on each day.
fn overtime_by_day(person: Person) -> Map<(Rule, Day), Int> {
  claim result.values().sum() == any_overtime.in_priced(person.name, person.priced)

  var minutes = Map<(Rule, Day), Int>()
  for (stretch, terms) in person.priced {
    rule = terms.overtime else continue
    minutes.get_or_insert((rule, stretch.day), 0) += stretch.minutes
  }

  minutes
}

fn add_shares(edit drivers: Map<Text, Driver>, minutes: Int, weights: Map<Text, Int>) {
  claim has_shared(old drivers, drivers, minutes)

  shares = WholeMinutes.units(minutes).split_by_weights(weights.values())
    else panic("the overtime itself has weight")
  for at, department in weights.keys() {
    invariant has_shared(old drivers, drivers, shares[..at].sum(share => share.units))

    drivers.get_or_insert(department, Driver {}).driven += shares[at].units
  }
}

fn share_out(edit drivers: Map<Text, Driver>, person: Person, thresholds: Thresholds) {
  claim has_shared(old drivers, drivers, any_overtime.in_priced(person.name, person.priced))

  by_day = person.timesheet.stretches.group_by(stretch => stretch.day)
  to_share = overtime_by_day(person).entry_list()
  for at, entry in to_share {
    invariant has_shared(old drivers, drivers, to_share[..at].sum(done => done.value))

    (rule, day) = entry.key
    add_shares(edit drivers, entry.value, lead_up(by_day, thresholds, rule, day))
  }
}

// Charges overtime to the department where it was worked.
fn charge(lines: [PayLine]) -> Map<Text, Driver> {
  claim every department: Text {
    is_charged_to(department, lines, result.get(department) else Driver {})
  }

  claim all_worked(result) == any_overtime.in_lines(lines) and all_driven(result) == 0

  var drivers = Map<Text, Driver>()
  for line in lines {
    rule = line.terms.overtime else continue
    edit driver = drivers.get_or_insert(line.department, Driver {})
    driver.extra_cost += line.overtime_extra
    match rule {
      :daily => driver.daily += line.minutes
      :weekly => driver.weekly += line.minutes
      :consecutive => driver.consecutive += line.minutes
    }
  }

  drivers
}

// The department that drove the most comes first.
pub fn ranked(payroll: Payroll, thresholds: Thresholds) -> List<(Text, Driver)> {
  claim every (department, driver) in result { is_charged_to(department, payroll.lines, driver) }

  // The shares add up to the overtime that was worked, and so do the three rules' columns.
  claim result.sum(((_, driver)) => driver.driven) == any_overtime.in_lines(payroll.lines)
  claim result.sum(((_, driver)) => driver.daily + driver.weekly + driver.consecutive)
    == any_overtime.in_lines(payroll.lines)

  var drivers = charge(payroll.lines)
  spec charged = drivers
  for at, person in payroll.people {
    invariant has_shared(charged, drivers, selected_minutes(any_overtime, payroll.people[..at]))

    share_out(edit drivers, person, thresholds)
  }

  drivers
    .map((name, driver) => (name, driver))
    .sorted_by(((name, driver)) => (-driver.driven, name.lower_ascii()))
}

pub fn total(drivers: [(Text, Driver)]) -> Driver {
  Driver {
    daily: drivers.sum(((_, driver)) => driver.daily),
    weekly: drivers.sum(((_, driver)) => driver.weekly),
    consecutive: drivers.sum(((_, driver)) => driver.consecutive),
    extra_cost: drivers.sum(((_, driver)) => driver.extra_cost),
    driven: drivers.sum(((_, driver)) => driver.driven),
  }
}
