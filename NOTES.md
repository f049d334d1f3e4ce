# Notes

## What must always hold
1. Every minute that I worked is counted once, as regular, overtime or premium time.
2. A minute that's paid as daily or consecutive-day overtime never counts again toward weekly overtime.
3. Once I'm past one of my employer's thresholds I get overtime, and never before.
4. If two of my shifts overlap, neither is paid, and my total is marked incomplete.
5. Each minute is paid the best rate that the rules allow, so overtime never lowers it. Premiums stack
   only where the rules say that they may.
6. The totals by person and the totals by department add up to the same hours and the same cents.
7. "Extra cost" is what overtime added to the best pay that those minutes would otherwise have had.
8. My average counts each of my workweek's minutes that isn't held once, at its straight rate, and no
   others. Choosing it never changes a minute's category, or the rate of regular or premium time.
9. From the same files, a minute is paid the same rate wherever the pay periods are cut.
10. My department's report has just the pay lines and held shifts that the whole report has for it, and
    marks a person who's shown just when the whole report does.
11. If I list my departments, nobody is paid under one that isn't listed, and a run that's accepted
    prints just what it would without the list.
12. I'm told when work outside my period that counts toward it is under a name that has no rates, or
    when a year of my period has no holidays.
13. A shift that's paid or held in my period never ends the warning about missing earlier days.
14. Every person and department in a report has a visible letter or digit in its name.
15. A person's name never changes how a department's is shown, or the other way round.

## Other rules
These are the ones that neither SPEC.md nor README.md gives.

### Time and overtime
- A workday has the date on which it starts. `--from`, `--to` and a rate's `from` are workdays, so a
  shift that crosses the period's edge is paid partly in each period.
- Unbroken work starts afresh in a new workday, and one worked minute makes a workday count toward a
  streak. With workdays from midnight, 16:00 to 08:00 has no daily overtime after 8 hours, and six night
  shifts make a streak of seven days.
- Premiums go by the calendar and the clock, and not by workdays. A window that crosses midnight
  belongs to the date on which it opens. `from` and `to` default to midnight, and equal times make a
  window of a whole day.
- Premium minutes count toward overtime, as any worked minute does. A holiday that isn't worked isn't
  paid.
- If several thresholds give a minute the same multiplier, it's consecutive-day overtime first, then
  daily, then weekly.
- Shifts that only touch don't overlap, and a repeated row does. Both shifts of an overlap are held,
  whole. They count toward no threshold, and need no rate, until they're mended.
- Overtime that a premium outpays still gives its workweek an average, so that week's time needs rates.
- Time zones come from a copy of the IANA database in the program, so a change of law needs a rebuild.

### Names
- For a name's first spelling, the rates are read before the shifts. The names in `departments` match
  as others do. The Turkish ı and İ don't match I and i.
- A name of only spaces and invisible characters is blank. A rate with a blank department is a general
  one, even with a `departments` list, and any other blank name is refused. The invisible characters are
  those that Unicode calls default ignorable, such as U+200B.
- A name's letter or digit may be any numeral, such as Ⅳ or ①. Symbols and emoji don't count, and nor
  do the marks that Unicode calls letters but puts in no script, such as the quote mark U+02BA. An entry
  of `departments` with no letter or digit is refused only if it's blank.

### Refusals and limits
- These refuse the whole run: two rates for the same work, an unknown column or rule, an empty
  `departments` list, and a row of any date whose department isn't in that list.
- So do a time with seconds, and a time that the clocks skipped. A time that they repeated needs its UTC
  offset, as in `01:30-08:00`. An offset has to be `Z`, `+00:00` or the zone's own, so that a range such
  as `16:00-00:00` isn't taken for a time in UTC.
- A row is refused if its cells hold a line break and as many commas as a whole row has, since two
  stray quote marks, such as ditto marks, would hide a row that way. A real note like that has to go
  on one line.
- `--department` is checked against the shifts last, so any other refusal is given in its place.
- A rate is 0 to 1,000,000 and a multiplier is 1 to 100, each with up to four places. Together the
  premiums may add at most 100 times the rate, and 1,000,000 an hour. These keep the arithmetic exact.
- A threshold is 0 to 168 hours, in steps of 0.05, and `after_days` is 1 to 366. A rule that can never
  apply, such as a `daily` tier after 40 hours, is taken as written, except for a streak that's too long
  for its workweek.

### Warnings
- A held shift counts as any other does, both to give a warning and to end one.
- If the earlier days have time only in shifts that run into the period, their warning ends "apart from
  shifts that run into the period".
- A name with no rates gets one warning, with its first line that has work on the earlier or later days
  that count. It isn't refused, since the person may have left.
- The warning that the averages may change is given even if nobody has overtime.
- With `weighted_average`, the years that are checked for holidays are those of the period's whole
  workweeks. Each year that has none gets its own warning.

### What's printed
- Half a cent rounds up. "Straight pay" is rounded to the cent only to be shown.
- "Paid as" shows the average only beside overtime's multiplier, so not where a premium wins or the
  multiplier is 1.
- A time that the clocks repeated is printed with its offset, as in `2026-11-01 01:45-05:00`.
- With `--department`, "Held for review" is left out if the department has no held shift, even when
  someone is marked, and "Overlaps" may give the line number of another department's shift. The line on
  standard error about held shifts comes only with exit code 1.
- The CSV is UTF-8 with no byte-order mark.
