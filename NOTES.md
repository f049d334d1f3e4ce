# Notes

## What must always hold
1. Every minute that I worked is counted once, as regular, overtime or premium time.
2. A minute that's paid as daily overtime never counts again toward weekly overtime.
3. Once I'm past one of my employer's thresholds I get overtime, and never before.
4. If two of my shifts overlap, neither is paid, and my total is marked incomplete.
5. Each minute is paid the best rate that the rules allow, and premiums stack only where the rules
   say that they may.
6. The totals by person and the totals by department add up to the same hours and the same cents.
7. I'm told when work outside my period that counts toward it is under a name that has no rates, or
   when a year of my period has no holidays.
8. If I list my departments, nobody is paid under one that isn't listed, and a run that's accepted
   prints just what it would without the list.
9. "Extra cost" is what overtime added to the best pay that those minutes would otherwise have had.
10. Choosing the average never changes a minute's category, or the rate of regular or premium time, and
    overtime never lowers a minute's rate.
11. My average counts each of my workweek's minutes that isn't held once, at its straight rate, and no
    others.
12. From the same files, a minute is paid the same rate wherever the pay periods are cut.
13. My department's report never shows another department's pay line or held shift.
14. My department's report has the same pay lines and held shifts for it as the whole report does, and
    marks a person who's shown just when the whole report does.
15. A shift that's paid or held in my period never ends the warning about missing earlier days.
16. Every person and department in a report has a visible letter or digit in its name.
17. A person's name never changes how a department's is shown, or the other way round.

## Other rules
- With `overtime_rate` of `own`, overtime multiplies the rate of the work being done in that minute.
  After 40 hours at 30, 8 hours at 15 are paid 180. With `weighted_average`, it adds its multiplier's
  part above 1 times the workweek's average, so they're paid 230. That holds even where `own` pays more.
- An average is rounded once, to four places, half up. "Straight pay" is rounded to the cent only to
  be shown.
- With `weighted_average`, every day of a workweek that the period touches counts toward the period,
  for everyone, whether or not they have overtime.
- "Paid as" shows the average only beside overtime's multiplier. Where a premium wins or the multiplier
  is 1, weeks with different averages share a pay line.
- Stacked multipliers add and don't compound: 1.5 times with 1.5 times is 2 times. An amount per hour
  joins the base rate before any multiplier, except that of overtime at the average.
- A minute that's both overtime and in a premium is overtime, even where the two don't stack and the
  premium is what pays it.
- Premium minutes count toward overtime, as any worked minute does.
- Minutes of consecutive-day overtime don't count toward weekly overtime.
- Both shifts of an overlap are held, whole. They count toward no threshold until they're mended.
- Unbroken work starts afresh in a new workday. With workdays from midnight, 16:00 to 08:00 has no
  daily overtime after 8 hours, and six night shifts make a streak of seven days.
- A workday has the date on which it starts. `--from`, `--to` and a rate's `from` are workdays, so a
  shift that crosses the period's edge is paid partly in each period.
- Premiums go by the calendar and the clock, and not by workdays. A window that crosses midnight
  belongs to the date on which it opens. `from` and `to` default to midnight, and equal times make a
  window of a whole day.
- One worked minute makes a workday count toward a streak, even the tail of a night shift.
- A minute that's past several thresholds takes the highest multiplier. A tie goes to
  consecutive-day overtime, then daily, then weekly.
- Pay is rounded once for each pay line, which is a person's time in one department at the same base
  rate, under the same overtime rule and with the same "Paid as". Half a cent rounds up.
  Totals are sums of those lines.
- A holiday that isn't worked isn't paid.
- Shifts that only touch don't overlap, and a repeated row does.
- An overlap before or after the period is held too, if its days count toward the period. Other
  overlaps outside the period are ignored.
- A department is marked incomplete if an incomplete person worked or has a held shift in it. In the
  overtime table, that includes work on the other days that count toward the period.
- With `--department`, "Held for review" is left out if the department has no held shift, even when
  someone is marked. "Overlaps" may give the line number of another department's shift.
- With `--department`, the line on standard error about held shifts comes only with exit code 1.
- A `--department` that's only in the rates or in `departments` is refused, like any that no shift has.
  That's checked last, so any other refusal is given in its place.
- Names that differ only in case, spacing or invisible characters are the same, and are shown as they
  were first spelled. The rates are read before the shifts, and people are spelled separately from
  departments. The Turkish ı and İ don't match I and i.
- A person or department of only spaces and invisible characters is blank. A rate with a blank
  department is a general one, and any other blank name is refused. The invisible characters are those
  that Unicode calls default ignorable, such as U+200B.
- A name's letter or digit may be any numeral, such as Ⅳ or ①. Symbols and emoji don't count, and nor
  do the marks that Unicode calls letters but puts in no script, such as the quote mark U+02BA. An entry
  of `departments` with no letter or digit isn't refused, but any row that uses it is.
- These refuse the whole run: a shift to be paid that has no rate, two rates for the same work, an
  unknown column or rule, a time with seconds, and a time that the clocks skipped. A time that they
  repeated needs its UTC offset, as in `01:30-08:00`. An offset has to be `Z`, `+00:00` or the zone's
  own, so that a range such as `16:00-00:00` isn't taken for a time in UTC.
- With `weighted_average`, a shift outside the period needs a rate only for its time in a workweek in
  which its person has overtime in the period, even overtime that a premium outpays. A held shift needs
  none.
- With `departments`, a row with another department is refused whatever its date, and a rate with no
  department is still fine. The list's names match as others do, but don't set how they're shown. An
  empty list is refused, and so is a name of only spaces or invisible characters.
- A row is refused if its cells hold a line break and as many commas as a whole row has, since two
  stray quote marks, such as ditto marks, would hide a row that way. A real note like that has to go
  on one line.
- A rate is 0 to 1,000,000 and a multiplier is 1 to 100, each with up to four places. Together the
  premiums may add at most 100 times the rate, and 1,000,000 an hour. These keep the arithmetic exact.
- A threshold is 0 to 168 hours, in steps of 0.05, and `after_days` is 1 to 366, or 1 to 6 with
  `resets_each_week`. Any other rule that can never apply, such as a `daily` tier after 40 hours, is
  taken as written.
- There's a warning on standard error for a shift of more than 24 hours, which is paid as written,
  and for time outside the period. Warnings don't change the exit code.
- There's a warning if the period's overtime depends on earlier days, until some shift has time on them
  and none in the period. That shift may be held, and so listed for review. If those days have time only
  in shifts that run into the period, the warning ends "apart from shifts that run into the period".
- There's one warning for each person who has no row in the rates, but has time on the earlier or
  later days that count toward the period, held or not. It gives the name and its first such line. It
  isn't refused, since they may have left. A person who has rates but no shifts gets no warning.
- With `weighted_average`, there's a warning if the period ends partway through a workweek and no
  shift, held or not, has time on its remaining days. It's given even if nobody has overtime.
- When a premium is on holidays, there's a warning for each calendar year, from that of `--from` to
  that of `--to`, in which the holidays file has no date. With `weighted_average`, the years are those
  of the period's whole workweeks. If the last of these days is 31 December and `day_starts` is after
  midnight, the next year is checked too.
- A report prints a time that the clocks repeated with its offset, as in `2026-11-01 01:45-05:00`.
- The CSV is UTF-8 with no byte-order mark.
- Time zones come from a copy of the IANA database in the program, so a change of law needs a rebuild.
