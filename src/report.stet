// The report that the office manager reads.
import unicode { Align }
import ./calendar { Calendar, date_of }
import ./drivers { Driver }
import ./marks
import ./overtime { Thresholds }
import ./payroll { Payroll }
import ./rulebook { Rules }
import ./terms { Terms }
import ./totals { Grouping, Totals }
import ./wording

// Hours and minutes, since rounded decimal hours wouldn't add up.
fn hours(minutes: Int) -> Text {
  "{(minutes / 60).with_commas()}:{(minutes % 60).zero_pad(2)}"
}

// `layout` has an l or an r for each column, to align it left or right.
fn section(title: Str, layout: Str, rows: [List<Text>]) -> Text {
  alignments = layout.bytes.map(side => if side == 'r' { Align.right } else { :left })
  "\n{title}\n{unicode.format_table(rows, alignments)}"
}

fn mark(is_incomplete: Bool) -> List<Text> {
  if is_incomplete { ["INCOMPLETE"] } else { [] }
}

fn totals_row(name: Str, sum: Totals, is_incomplete: Bool) -> List<Text> {
  [
    name,
    hours(sum.regular),
    hours(sum.overtime),
    hours(sum.premium),
    hours(sum.minutes()),
    sum.pay.text().with_commas(),
  ] + mark(is_incomplete)
}

fn totals_section(payroll: Payroll, grouping: Grouping, incomplete: Set<Text>) -> Text {
  var groups = totals.grouped(payroll.lines, grouping)
  for name in incomplete { _ = groups.get_or_insert(name, Totals {}) }

  var rows: List<List<Text>> = [["", "Regular", "Overtime", "Premium", "All hours", "Gross pay"]]
  for group in groups.entry_list().sorted_by(entry => entry.key.lower_ascii()) {
    rows.push(totals_row(group.key, group.value, incomplete.has(group.key)))
  }

  rows.push(totals_row("Total", totals.overall(payroll.lines), not payroll.is_complete()))
  section("By {grouping.name}", "lrrrrrl", rows)
}

fn driver_row(name: Str, driver: Driver, all_minutes: Int, is_incomplete: Bool) -> List<Text> {
  percent = (driver.driven * 100 + all_minutes / 2) / all_minutes
  [
    name,
    hours(driver.daily),
    hours(driver.weekly),
    hours(driver.consecutive),
    driver.extra_cost.text().with_commas(),
    hours(driver.driven),
    "{percent}%",
  ] + mark(is_incomplete)
}

fn overtime_section(payroll: Payroll, thresholds: Thresholds) -> Text {
  if payroll.department is not none { return "" }

  ranked = drivers.ranked(payroll, thresholds)
  if ranked.is_empty() { return "\nNone of these hours are overtime.\n" }

  total = drivers.total(ranked)
  incomplete = marks.incomplete_departments(payroll, :counted)
  var rows: List<List<Text>> = [
    ["", "Daily", "Weekly", "Consecutive", "Extra cost", "Drove", "Share"],
  ]
  for (name, driver) in ranked {
    rows.push(driver_row(name, driver, total.worked(), incomplete.has(name)))
  }

  rows.push(driver_row("Total", total, total.worked(), not payroll.is_complete()))
  section("Overtime by department", "lrrrrrrl", rows)
    + "\"Drove\" shares each person's overtime out by the hours that led up to it.\n"
}

fn held_section(payroll: Payroll, calendar: Calendar) -> Text {
  if payroll.people.all(person => person.timesheet.held.is_empty()) { return "" }

  var rows: List<List<Text>> = [["Line", "Person", "Department", "Start", "End", "Overlaps"]]
  for person in payroll.people {
    for held in person.timesheet.held {
      rows.push([
        "{held.shift.line}",
        person.name,
        held.shift.department,
        calendar.show_time(held.shift.start),
        calendar.show_time(held.shift.end),
        "line {held.overlaps_line}",
      ])
    }
  }

  section("Held for review, and not counted above", "rlllll", rows)
}

fn title_line(payroll: Payroll) -> Text {
  title = "Hours and overtime, {payroll.period.text()}"
  department = payroll.department else return "{title}\n"

  // As a table's cell, the name has its control characters replaced just as it does in the rows.
  unicode.format_table([["{title}, {department}"]], [])
}

pub fn summary(payroll: Payroll, rules: Rules) -> Text {
  title_line(payroll)
    + totals_section(payroll, :person, marks.incomplete_people(payroll))
    + totals_section(payroll, :department, marks.incomplete_departments(payroll, :paid))
    + overtime_section(payroll, rules.thresholds)
    + held_section(payroll, rules.calendar)
}

fn terms_cells(terms: Terms) -> List<Text> {
  category = if terms.overtime is some(rule) {
    "{rule.title} overtime"
  } else {
    terms.category().name
  }

  [wording.rate_text(terms.hourly), category, wording.paid_as(terms.paid)]
}

fn averages_section(payroll: Payroll) -> Text {
  if payroll.people.all(person => person.averages.is_empty()) { return "" }

  var rows: List<List<Text>> = [["Person", "Week of", "Hours", "Straight pay", "Average"]]
  for person in payroll.people {
    for week, average in person.averages {
      rows.push([
        person.name,
        "{date_of(week)}",
        hours(average.minutes),
        average.straight_pay.text().with_commas(),
        wording.average_text(average.rate),
      ])
    }
  }

  section("Weekly averages", "llrrr", rows)
}

// The working behind the summary: each pay line, each stretch of time, and then any averages.
pub fn detail(payroll: Payroll, calendar: Calendar) -> Text {
  var lines: List<List<Text>> = [
    ["Person", "Department", "Hours", "Pay", "Rate", "Category", "Paid as"],
  ]
  for line in payroll.lines {
    cells: List<Text> = [
      line.person,
      line.department,
      hours(line.minutes),
      line.pay.text().with_commas(),
    ]
    lines.push(cells + terms_cells(line.terms))
  }

  var time: List<List<Text>> = [
    ["Line", "Person", "Department", "From", "Hours", "Rate", "Category", "Paid as"],
  ]
  for person in payroll.people {
    for (stretch, terms) in person.priced {
      cells: List<Text> = [
        "{stretch.shift.line}",
        person.name,
        stretch.shift.department,
        calendar.show_time(stretch.start),
        hours(stretch.minutes),
      ]
      time.push(cells + terms_cells(terms))
    }
  }

  section("Pay lines", "llrrrll", lines)
    + section("Time worked", "rlllrrll", time)
    + averages_section(payroll)
}
