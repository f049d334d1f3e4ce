# overtime

This command is for the office manager who has to turn a pay period's shifts into hours and gross pay.
It classifies every worked minute as regular, overtime or premium time, under the employer's own rules.
It then reports hours and pay by person and by department, and shows which departments drove the
overtime. If two of a person's shifts overlap, it pays neither, and holds both for review.

The main rules for working out the pay are [proved](#whats-proved). Reading the files, time zones and
printing the reports are [only tested](#whats-only-tested).

## Run it
From the top of this project, build the program, and run it on the week in [example/](example).
`--from` and `--to` are the first and last workdays of the pay period.

```sh
stet release -o out/overtime

out/overtime example/shifts.csv --rules example/rules.json --rates example/rates.csv \
  --holidays example/holidays.csv --from 2026-12-28 --to 2027-01-03
```

It prints this report.

```text
Hours and overtime, 2026-12-28 to 2027-01-03

By person
           Regular  Overtime  Premium  All hours  Gross pay
Ana Ruiz     32:00      8:00     8:00      48:00   1,222.00
Ben Cole      0:00      0:00    16:00      16:00     452.00
Cleo Park    20:00      4:00     4:00      28:00     850.00
Dev Shah      8:00      0:00     0:00       8:00     168.00  INCOMPLETE
Total        60:00     12:00    28:00     100:00   2,692.00  INCOMPLETE

By department
            Regular  Overtime  Premium  All hours  Gross pay
Front desk     2:00      6:00    16:00      24:00     694.00
Grounds        8:00      0:00     0:00       8:00     168.00  INCOMPLETE
Kitchen       30:00      2:00     8:00      40:00     980.00
Laundry       20:00      4:00     4:00      28:00     850.00
Total         60:00     12:00    28:00     100:00   2,692.00  INCOMPLETE

Overtime by department
            Daily  Weekly  Consecutive  Extra cost  Drove  Share
Kitchen      2:00    0:00         0:00       20.00   6:53    57%
Laundry      0:00    0:00         4:00       50.00   4:00    33%
Front desk   1:00    5:00         0:00       66.00   1:07     9%
Total        3:00    5:00         4:00      136.00  12:00   100%  INCOMPLETE
"Drove" shares each person's overtime out by the hours that led up to it.

Held for review, and not counted above
Line  Person    Department  Start             End               Overlaps
  19  Dev Shah  Grounds     2026-12-29 07:00  2026-12-29 15:00  line 20
  20  Dev Shah  Grounds     2026-12-29 14:30  2026-12-29 17:00  line 19
```

Two of Dev Shah's shifts overlap, so the totals that they could change are marked. The program also
exits with 1, and writes this to standard error.

```text
overtime: overlapping shifts are held for review, so some totals are incomplete
```

Add `--format detail` to see the rate of every stretch of time and the reason for it, or `--format csv`
for pay lines to import elsewhere. The CSV puts `'` before a name that a spreadsheet would run, such as
`@Home`. Add `--department NAME` for [one department's report](#one-departments-report).

| Exit code | Meaning |
|-|-|
| 0 | The report is complete. |
| 1 | Overlapping shifts are held for review, as in the example. The report marks which totals are incomplete. |
| 2 | The input was refused, and there's no report. Standard error says what to mend. |
| 3 | The report couldn't be written. |

## The three input files
The shifts, the rates and the holidays are CSV files in UTF-8, with a header row. Any of them may also
have a `note` column.

- **Shifts** have `person`, `department`, `start` and `end`, with local times such as
  `2027-01-04 22:00`. Use two rows for a shift that has an unpaid break, or that's split between
  departments. If the period starts partway through a workweek or a streak of days, include the
  earlier shifts too. They count toward overtime, but only the period's workdays are paid.
- **Rates** have `person` and an hourly `rate`, and may have a `department` and a `from` date. A
  department's own rate beats a general one, and then the latest that has begun is used. The run is
  refused if a shift that's to be paid has no rate.
- **Holidays** have `date`, and may have `name`. They're needed only if a premium is `on` holidays.

People and departments are known only by their names.

- Case, extra spaces and invisible characters don't matter, and a name is shown as it was first
  spelled. But a missing space or a curly apostrophe makes another name.
- There's no id, so two people with one name are merged, as are Weiß and Weiss.
- A name that isn't blank needs a visible letter or digit, of any script. So a ditto mark or a dash
  refuses the run, whatever its row's date and even if the rules list it. A word such as "same" is
  still taken for a name.

## The rules
The rules are a JSON file, and [example/rules.json](example/rules.json) has every field. Only the first
two are required. [NOTES.md](NOTES.md) has the finer points of how they're applied, which you should
check against your own agreements.

| Field | Meaning |
|-|-|
| `time_zone` | This is a name such as `America/Chicago`. A night when the clocks change is paid for its real length. Name a place, since a fixed offset such as `Etc/GMT+5` has no summer time. `EST`, `MST` and `GMT` are refused, as `CST` is. `HST` is accepted and is right for Hawaii, but the Aleutians need `America/Adak`. |
| `week_starts` | This is the workweek's first day, such as `monday`. |
| `day_starts` | This is when a workday starts, by default `00:00`. A shift that crosses it is split between two workdays, so a later time keeps night shifts whole. |
| `daily`, `weekly` | These are lists of tiers. Time past a tier's `after_hours` is paid at its `multiplier`. |
| `consecutive` | This has daily `tiers` for a day that follows `after_days` worked days in a row. `resets_each_week` says whether a new workweek ends a streak. If it does, `after_days` of 7 or more is refused, and the seventh day needs 6. |
| `overtime_rate` | `own`, the default, multiplies the rate of the work being done. `weighted_average` uses [the workweek's average](#overtime-at-the-weighted-average). |
| `premiums` | Each has a `name`, and a `multiplier`, an amount `per_hour` or both. `on` limits it to weekdays such as `sunday`, or to `holiday`. `from` and `to` limit it to a time of day. With no `on`, `from` or `to`, it applies at all times, whatever it's called. `"in_average": false` leaves it out of the weighted average. |
| `stacks` | These are lists of premiums that may be paid together, where `overtime` stands for any overtime. Nothing else stacks. |
| `departments` | This is a list of names. A row of the shifts or the rates with any other department refuses the run. Without the list, a misspelled department goes unnoticed, and the person's general rate is paid. |

### How a minute is paid
A minute is **overtime** if it's past a threshold, even where a premium is what pays it. It's
**premium** time if it isn't overtime but a premium raises its pay, and otherwise it's **regular**. It's
paid the best single premium, overtime or stack that applies. Amounts per hour join the base rate, and
multipliers add, so a rate of 20 with 2 an hour, 1.5 times and 2 times is 22 × 2.5 = 55.

Overtime is charged to the department where it's worked, and "Extra cost" is what those hours cost
over what they'd have been paid otherwise. "Drove" shares the same hours among the departments in
which that person worked during the day, week or streak that led up to them. For a streak, it goes back
only `after_days` days. A day's overtime under one rule is shared as a whole, by the work up to its last
minute.

### Overtime at the weighted average
A minute's straight rate is the best that its premiums and the stacks allow without overtime, leaving
out those whose `in_average` is false. A person's average is the mean straight rate of all their minutes
in the workweek, apart from held shifts, to four places. Overtime of any kind adds its multiplier's part
above 1, times that average, to what the base rate and the premiums stacked with it pay. At 15, with a
stacked 2 an hour and an average of 20, time and a half is 17 + 10 = 27, which is shown as
`overtime x1.5 of 20.00 & night +2`. That may be less than `own` pays. The detail report ends with each
average and its working.

Include the shifts of every workweek that the period touches, after `--to` as well as before `--from`.
They aren't paid, but their overlaps are held, and they need rates if their person has overtime in the
period that week.

## Warnings
A warning goes to standard error, and doesn't change the exit code. There's one for each of these.

- A shift lasts more than 24 hours. It's paid as written.
- Some shifts have time outside the period, which isn't paid.
- Earlier days count toward the period's overtime, but the file has no shift with time on them that
  stays out of the period. One such shift, by anyone, ends the warning for everyone, so another
  person's missing days can go unnoticed.
- With `weighted_average`, the period ends partway through a workweek, and the file has no work on its
  remaining days, so the averages may change. Any time on those days ends the warning, even the tail of
  a night shift.
- Work outside the period counts toward it, but is under a name that has no rates, and so may be
  misspelled. A person who has rates but no shifts gets no warning, so a misspelled name in the rates
  can go unnoticed.
- A premium is on holidays, but the holidays file has no date in one of the period's years. If the last
  workday runs into 1 January, that year is checked too. A single missing holiday goes unnoticed.

## One department's report
`--department NAME` may be given once, with any format. The name is matched as those in the files are.
The report then has just that department's paid time and held shifts, and the people who have either.
Their rows and the totals add up only that time, and line numbers are still those of the shifts file.

- Each minute is paid as in the whole report, so overtime still counts work in every department.
- The title ends with the department's name, and "Overtime by department" is left out.
- "Weekly averages" has the workweeks whose overtime is shown. Each row is still the person's whole
  workweek, so its hours and straight pay include their work in other departments. That can give away
  a person's rate elsewhere.
- The department and the totals are marked incomplete, and the exit code is 1, just when a person who's
  shown is incomplete. Their held shifts may be in another department, and then aren't listed.
- A name that no row of the shifts file has is refused. A department whose shifts leave nothing to show
  gets an empty report.
- Other refusals and the warnings are still about the whole of the files, so they may name people in
  other departments.

## What's proved
The proofs start once the files have been read, and end before the report is printed. They take each
minute's workday and clock time as given, and cover the runs that don't crash.

Below, the **days that count** are the period's own, the earlier days that its overtime depends on and,
with `weighted_average`, the rest of its workweeks. They're the same for everyone, with overtime or
without. A **pay line** is a row of pay in the CSV.

- **Every minute is counted once.** For each person and department, the pay lines have exactly the
  minutes worked in the period, apart from overlapping shifts. All paid time lies inside the person's
  shifts, and no minute is paid twice.
- **Overlapping shifts are never paid.** One is held if it has time on a day that counts, and no other
  shift is held. A person is incomplete exactly when they have a held shift. A department is incomplete
  exactly when such a person has paid or held time in it. In the overtime table, their work there on
  any day that counts also marks it.
- **Overtime.** A minute is overtime exactly when it's past a daily, weekly or consecutive-day
  threshold. It falls under one rule, at the highest multiplier due, and its pay line has that rule.
  Daily and consecutive-day overtime never count toward the weekly threshold. No earlier work in the
  file that could change the period's overtime is missed, unless its shift overlaps another. Any streak
  that the rules accept can be reached by working enough days in a row.
- **The rate.** A minute's base rate is the one in effect for its person, department and workday. It's
  paid the best that its overtime and the premiums for that time allow, and these are combined only if
  one stack lists them all. Nothing else is added, and nothing is added twice. Regular time is paid the
  base rate, and premium time more. Overtime at 1.5 times adds at least half of the base rate, or half
  of the average if that's used, and likewise for other multipliers.
- **Missing rates.** Working out the pay refuses a run exactly when a minute to be paid or averaged has
  no rate.
- **The average.** With `weighted_average`, overtime is priced with the person's average for that
  workweek. It counts each of the week's minutes that isn't held once, at its straight rate, and no
  others, wherever the period starts and ends. It's rounded once, half up. It never changes a minute's
  category, or the rate of regular or premium time.
- **Rounding.** Each pay line's amount is its minutes times its hourly rate, to the nearest cent. A
  person's time in one department is gathered into one line if it has the same base rate and overtime
  rule, and is paid in the same way. That the report then keeps it as one line is only tested.
- **Totals.** Each person's and each department's row adds up just their own pay lines, with each
  category in its own column. The totals by person, by department and overall have the same minutes and
  cents.
- **Overtime by department.** Each department's daily, weekly and consecutive-day minutes are those of
  its pay lines. The hours under "Drove" add up to the overtime that was worked. How they're divided
  among the departments is only tested.
- **Extra cost.** It's the pay for a department's overtime, less the best pay that those minutes would
  have had without overtime, rounded once for each pay line. Being overtime never lowers a minute's rate.
- **One department.** Its report has all of its own pay lines, paid time and held shifts, unchanged, and
  no other department's. It has just the people with paid time or a held shift there, and their averages
  for just the workweeks in which they have overtime there. Each of those people is incomplete exactly
  when they have a held shift in any department.
- **Three warnings.** A name is picked out for a warning exactly when it has no rates, but has work
  outside the period on a day that counts. If a premium is on holidays, a year that's checked is picked
  out exactly when the holidays file has no date in it. If earlier days count, there's a warning that
  they're missing exactly when no shift has time on them and none in the period. So adding shifts that
  have time in the period never ends it.

The terms that these claims use are in [src/specs/](src/specs), and their longer steps in
[src/proofs/](src/proofs).

## What's only tested
These have tests, but no proof.

- Reading the files, which includes their limits and matching names that are spelled differently.
- Which names are blank, and which characters are visible letters or digits.
- That each person and each department is shown as first spelled, even if they share a name.
- Which shifts the refusal for missing rates lists, and in what order.
- That a department that isn't listed is refused, and that the list changes nothing else.
- Finding the department that `--department` names, refusing one that no shift has, and printing only
  its part of the period.
- Time zones: which are refused, and which workday and clock time a minute has.
- That the days that count go back no further than they need to, so that an old overlap isn't held.
- That a minute is paid the same rate when its period is cut in two. The proofs are about one run.
- That weeks with different averages share a pay line when "Paid as" doesn't show the average.
- Printing the reports and the CSV, with their `INCOMPLETE` marks, the overtime table's total row and
  the order of the weekly averages.
- For the three proved warnings: looking a name up in the rates, finding a date's year, choosing which
  years to check, their words, and the line number that's given.
- The other warnings, printing any of them, and exit codes.

The path from the files to the CSV, the weekly averages and the summary's totals, marks and shares is
also compared with a plain model. That uses random rules and shifts of whole hours, under both settings
of `overtime_rate` and across clock changes in both directions.
Each department's own report is compared with the model too. The same inputs test that a row with no
mark keeps its hours and money once the overlaps are mended.

## What's checked on every run
Each name is checked for a visible letter or digit as it's read, and a shift or a pay line can hold no
other name.

A run stops, with no report, if a person's workdays go backward, if a clock is a day or more from UTC,
or if a sum is too large to hold. The first two are also tested at each clock change from 1800 to 2040,
in every time zone.

## Changing it
`stet prove` checks the proofs, and `stet test --scripts` runs the tests. Each module in [src/](src)
begins by saying what it does, and `work_out` in [src/payroll.stet](src/payroll.stet) is the place to
start. The tests that run the whole command are in [src/command/](src/command), by topic.
