# overtime

Classifies every worked minute of a pay period as regular, overtime or premium time, under your own
rules. It reports hours and gross pay by person and by department, and which departments drove the
overtime.

    stet release -o out/overtime

    out/overtime example/shifts.csv --rules example/rules.json --rates example/rates.csv \
      --holidays example/holidays.csv --from 2026-12-28 --to 2027-01-03

That prints [example/report.txt](example/report.txt). Add `--format detail` to see the rate of every
stretch of time and the reason for it, or `--format csv` for pay lines to import elsewhere.

| Exit code | Meaning |
|-|-|
| 0 | The report is complete. |
| 1 | Overlapping shifts are held for review, as in the example. The report marks which totals are incomplete. |
| 2 | The input was refused, and there's no report. Standard error says what to mend. |
| 3 | The report couldn't be written. |

## The files
The CSV files are UTF-8, with a header row. Any of them may also have a `note` column.

- **Shifts** have `person`, `department`, `start` and `end`, with local times such as
  `2027-01-04 22:00`. Use two rows for a shift that has an unpaid break, or that's split between
  departments. If the period starts partway through a workweek or a streak of days, include the
  earlier shifts too. They count toward overtime, but only the period's workdays are paid.
- **Rates** have `person` and an hourly `rate`, and may have a `department` and a `from` date. A
  department's own rate beats a general one, and then the latest that has begun is used.
- **Holidays** have `date`, and may have `name`. They're needed if a premium is `on` holidays.

The **rules** are JSON, and [example/rules.json](example/rules.json) has every field. Only the first
two are required.

| Field | Meaning |
|-|-|
| `time_zone` | Such as `America/Chicago`. A night when the clocks change is paid for its real length. |
| `week_starts` | The workweek's first day, such as `monday`. |
| `day_starts` | When a workday starts, by default `00:00`. A shift that crosses it is split between two workdays, so a later time keeps night shifts whole. |
| `daily`, `weekly` | Lists of tiers. Time past a tier's `after_hours` is paid at its `multiplier`. |
| `consecutive` | Daily `tiers` for a day that follows `after_days` worked days in a row. `resets_each_week` says whether a new workweek ends a streak. |
| `premiums` | Each has a `name`, and a `multiplier`, an amount `per_hour` or both. `on` limits it to weekdays such as `sunday`, or to `holiday`. `from` and `to` limit it to a time of day. |
| `stacks` | Lists of premiums that may be paid together, where `overtime` stands for any overtime. Nothing else stacks. |

A minute is **overtime** if it's past a threshold, **premium** if it isn't but a premium raises its
pay, and otherwise **regular**. It's paid the best single premium, overtime or stack that applies.
Amounts per hour join the base rate, and multipliers add: a rate of 20 with 2 an hour, 1.5 times and
2 times is 22 × 2.5 = 55.

Overtime is charged to the department where it's worked, and "Extra cost" is what those hours cost
over what they'd have been paid otherwise. "Drove" shares the same hours among the departments in
which that person worked during the day, week or streak that led up to them.

[NOTES.md](NOTES.md) has the finer rules, and the choices to check against your own agreements.

## What's proved
- Given the workday of each minute that a person worked, a minute is overtime exactly when it's past
  a daily, weekly or consecutive-day threshold, under one rule and at the highest multiplier due.
  Minutes of daily or consecutive-day overtime never count toward the weekly threshold.
- Among one person's shifts, every one that shares a minute with another is found, and no others.
- The choice among the premiums that apply takes none twice, combines them only if one stack lists
  them all, and pays no less than any single premium or whole stack would. An hourly rate is never
  below the base rate, or for overtime, below the base rate times its multiplier.
- A pay line's amount is its minutes times its hourly rate, to the nearest cent.
- The totals by person, by department and overall each add up to the pay lines' minutes and cents.

## What's only tested
Reading the files, time zones and workdays, choosing a base rate, when a premium applies, holding the
overlaps that were found and marking totals incomplete, gathering minutes into pay lines, the shares
under "Drove", and printing. The path from the files to the pay lines is also compared with a plain
model, on random rules and shifts. That a person's minutes are in order is checked on every run.
