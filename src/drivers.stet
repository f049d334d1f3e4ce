// Works out which departments drove the overtime.
//
// Overtime is paid by the department that has a person once they're past a threshold, which may not
// be the one that took them there. So it's also shared out by the hours that led up to it.
import ./calendar { Day, week_of }
import ./overtime { Rule, Thresholds }
import ./payroll { Payroll, Person }
import ./pricing { Money }
import ./timesheet { Stretch }

type WholeMinutes = Decimal(0)

// All but `extra_cost` are minutes. Only `driven` goes by the hours that led up to the overtime.
pub data Driver {
  daily: Int = 0,
  weekly: Int = 0,
  consecutive: Int = 0,
  extra_cost: Money = 0,
  driven: Int = 0,
}

pub fn Driver.worked(self) -> Int { @daily + @weekly + @consecutive }

// The minutes in each department that counted toward `rule`, by the end of `day`.
fn lead_up(
  by_day: Map<Day, List<Stretch>>,
  thresholds: Thresholds,
  rule: Rule,
  day: Day,
) -> Map<Text, Int> {
  first = match rule {
    :daily => day
    :weekly => week_of(day, thresholds.week_starts)
    :consecutive => day - (thresholds.consecutive else panic("its rule was applied")).after_days
  }

  var minutes = Map<Text, Int>()
  for earlier in first..=day {
    for stretch in by_day.get(earlier) else continue {
      if rule is :weekly and not overtime.counts_toward_week(stretch.overtime) { continue }
      minutes.get_or_insert(stretch.shift.department, 0) += stretch.minutes
    }
  }

  minutes
}

fn share_out(edit drivers: Map<Text, Driver>, person: Person, thresholds: Thresholds) {
  var to_share = Map<(Rule, Day), Int>()
  for (stretch, _) in person.priced {
    due = stretch.overtime else continue
    to_share.get_or_insert((due.rule, stretch.day), 0) += stretch.minutes
  }

  by_day = person.timesheet.stretches.group_by(stretch => stretch.day)
  for (rule, day), minutes in to_share {
    weights = lead_up(by_day, thresholds, rule, day)
    shares = WholeMinutes.units(minutes).split_by_weights(weights.values())
      else panic("the overtime itself has weight")
    for at, department in weights.keys() {
      drivers.get_or_insert(department, Driver {}).driven += shares[at].units
    }
  }
}

// The department that drove the most comes first.
pub fn ranked(payroll: Payroll, thresholds: Thresholds) -> List<(Text, Driver)> {
  var drivers = Map<Text, Driver>()
  for line in payroll.lines {
    due = line.terms.overtime else continue
    edit driver = drivers.get_or_insert(line.department, Driver {})
    driver.extra_cost += line.overtime_extra
    match due.rule {
      :daily => driver.daily += line.minutes
      :weekly => driver.weekly += line.minutes
      :consecutive => driver.consecutive += line.minutes
    }
  }

  for person in payroll.people { share_out(edit drivers, person, thresholds) }

  drivers
    .map((name, driver) => (name, driver))
    .sorted_by(((name, driver)) => (-driver.driven, name.lower_ascii()))
}

pub fn total(drivers: [(Text, Driver)]) -> Driver {
  Driver {
    daily: drivers.sum(((_, driver)) => driver.daily),
    weekly: drivers.sum(((_, driver)) => driver.weekly),
    consecutive: drivers.sum(((_, driver)) => driver.consecutive),
    extra_cost: drivers.sum(((_, driver)) => driver.extra_cost),
    driven: drivers.sum(((_, driver)) => driver.driven),
  }
}
