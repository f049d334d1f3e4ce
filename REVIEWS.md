# Reviews

## 2027-01-07, at 3984b88
One bug, which takes a rare input. None was found in overtime, premiums, averages or `--department`.

### The bug: a rate is ignored if its blank department holds an invisible character
`<ZWSP>` stands for U+200B, which can come with pasted text. The cell looks empty.

    rules.json   {"time_zone": "America/Chicago", "week_starts": "monday"}

    rates.csv    person,department,from,rate
                 Ann,,,20
                 Ann,<ZWSP>,2027-01-01,25

    shifts.csv   person,department,start,end
                 Ann,Kitchen,2027-01-04 08:00,2027-01-04 16:00

    overtime shifts.csv --rules rules.json --rates rates.csv --from 2027-01-04 --to 2027-01-10 --format csv

- **The right answer** is 8 hours at 25, or 200.00, as it is when the cell has nothing, a space or a
  no-break space. NOTES.md says that invisible characters make no difference to a name, and the rules
  file already calls such a name blank. Refusing the row would also be safe.
- **The program** drops the raise and pays 160.00, marked `complete`, with exit code 0 and no warning.
  U+FEFF and U+200E do the same. With a `departments` list, the row is refused.
- Likewise, a shift with a blank department is refused, but one with only U+200B there is paid, under
  a department that shows no name.

### For the owner to decide
These follow README.md and NOTES.md, but each could hurt someone. All but the last exit with 0.

1. **Should a night shift end the warning about missing earlier days?** Ann works 8 hours a day at 20,
   from Monday 4 January to Saturday, with overtime after 40. The period starts on Thursday, so she's
   due 560.00. If the file leaves out her first three days, she gets 480.00, with a warning. Add Bob's
   shift from Wednesday 22:00 to Thursday 06:00, which the period has to pay, and that warning goes.
   So an employer with night shifts may never see it. The last ticket settled only the like case at
   the end of a period.
2. **Should a name that's only in the rates get a warning?** With Ann's raise to 25 entered under "An",
   she's paid 20 without a word. The `departments` list doesn't catch this.
3. **Should a department that nearly matches another get a warning?** Without a `departments` list,
   "Frontdesk" isn't "Front desk", and a curly apostrophe isn't a straight one, so Ann gets her general
   20 and not that department's 30. A shift in "Kitchn" is missing from `--department Kitchen`, where
   its head can't spot it. README.md says that spacing doesn't matter, but a missing space does.
4. **Should the warning about time outside the period give line numbers?** A shift typed as 2026-01-05
   for 2027-01-05 goes unpaid. The warning only counts such shifts, along with the earlier ones that
   README.md asks for, so the slip is easy to miss.
5. **Should a report name the holidays that it used?** One missing date is paid as an ordinary day,
   with no warning. So are the first hours of a period from 1 January, if a holiday window opened on
   31 December and the file has only the new year's dates.
6. **Should unbroken work count across workdays?** With workdays from midnight, 16:00 to 08:00 is 16
   hours with no daily overtime and no warning.
7. **May a department's head learn a person's rate elsewhere?** Ann has 18 hours at 20 in the department
   and 10 in another. Its detail report shows her week as 28:00 and 860.00, which gives away her other
   rate of 50.
8. The open question in NOTES.md is as described: the report marks a person INCOMPLETE and exits with 1,
   but lists no held shift.

### What was tried
- 1,000 random sets of rules, rates and shifts, to the minute, against a separate model in Python. It
  compared pay lines, held shifts, totals, marks, averages, line numbers and exit codes, for the whole
  report and for one department, and "Drove" to within rounding. That covered both overtime rates, ten
  time zones, clock changes at midnight and by half an hour, and Samoa's skipped day. All agreed.
- A first run disagreed on Havana. The program's time zone data (2026f) keeps it on summer time through
  the winter of 2026-27, and the model's older data (2025b) doesn't. Which is right couldn't be checked,
  so the run above uses Havana's changes of 2024 and 2025.
- Files that were empty, doubled, cut off within a time, linked, piped or not UTF-8, and the program's
  own CSV. Stray quotes, repeated columns, odd times and numbers, repeated JSON fields, and names with
  accents, formulas or control characters. Odd values of `--department`. Full and closed output.
- A year of 109,500 shifts took 9 seconds. 100,000 copies of a row, 10,080 departments for one person
  and a shift that ends in 9999 were no trouble.

## 2027-01-07, second review, at e5e6bad
One new bug, which changes a name and no hours or pay. The first review's bug is still there.

### The bug: a department takes a person's spelling, or a person a department's
The emergency department is "ED", and the kitchen has a cook called Ed.

    rules.json   {"time_zone": "America/Chicago", "week_starts": "monday"}

    rates.csv    person,rate
                 Ann,20
                 Ed,20

    shifts.csv   person,department,start,end
                 Ann,ED,2027-01-04 08:00,2027-01-04 16:00
                 Ed,Kitchen,2027-01-04 08:00,2027-01-04 16:00

    overtime shifts.csv --rules rules.json --rates rates.csv --from 2027-01-04 --to 2027-01-10 --format csv

- **The right answer** has the pay line `Ann,ED,…`, since that's the department's only spelling. NOTES.md
  says that names are shown as first spelled, but the cook isn't the department. Hiring him shouldn't
  change its name in a CSV that another system imports.
- **The program** prints `Ann,Ed,…`, with exit code 0 and no warning. The report has "Ed" too, and so
  does the title with `--department ED`, even if `departments` lists "ED".
- If a rate for the department ED comes before Ed's own, he's the one who's renamed: `ED,Kitchen,…`.

### For the owner to decide
These are new, and each could hurt someone. All exit with 0, and none has a warning about its cause.

1. **Should a department's rate hide a later, higher general rate?** Ann has 18 in general and 20 in the
   kitchen, and then a general raise to 25. Her 8 kitchen hours are still paid 160.00, as README.md says.
2. **Should a premium with no `on`, `from` or `to` get a warning?** `{"name": "holiday", "multiplier": 2}`
   doubles every day's pay, so an ordinary Monday is 320.00 for 160.00. `--holidays` is accepted, and
   its dates are never used.
3. **Should a ditto mark be refused as a name?** A spreadsheet saves one as `""""`, which gets past the
   check for stray quotes. Without a `departments` list, that shift is paid under a department called
   `"`, at Ann's general 20 and not the kitchen's 30.
4. **Should the time zone `EST` be refused, as `CST` is?** It has no summer time. A New York employer
   who writes it pays 8 hours for 22:00 to 06:00 on the night of 31 October 2026, which lasts 9.
5. **Are "J. Weiß" and "J. Weiss" one person?** They're taken as one, since ß counts as ss. If they're
   two, with rates in different departments, and work 40 and 35 hours, J. Weiß is paid for all 75, with
   35 as overtime. Two people with the very same name are merged too, since there's no id.
6. **Should "Drove" go back over a whole streak?** With `after_days` of 6 and no weekly reset, Ann works
   three days in the bar and then seven in the kitchen. The kitchen drove all of the tenth day's overtime,
   since only the six days before it count. README.md says "the streak that led up to them".
7. **Should the CSV keep a name that starts with @, + or -?** "@Home" is written as `'@Home`, so that a
   spreadsheet won't run it, and an import may not know that name. README.md and NOTES.md don't say so.

### What was tried
This review read the code that isn't proved, and tried what the first one doesn't list.

- 400 random sets of rules and shifts, with up to three tiers a rule, and times in UTC. Cutting every
  shift in two and shuffling the rows changed neither the CSV nor the summary. Cutting the period changed
  no minute's rate. The departments' CSVs made up the whole one, which added up to the summary's total.
- The clock changes of 2024, 2027 and 2045 in 598 time zones, against Python's older data. All of 2024
  agreed. Later years differ for Havana, as before, and where the program has no more clock changes:
  Vancouver, Edmonton, Inuvik, Winnipeg and Morocco. Those may be new laws, which couldn't be checked.
- Times with 24:00, week dates, zone tags, fractions and PM, and the years 0, 1, 1883 and 9999. Rules with
  nulls, exponents, numbers as strings, a byte-order mark and odd stacks. Other line endings, line numbers
  after blank lines and long notes, wide characters, odd arguments, and the 23 given cases.
- Ten years of history took under a second, 20,000 people 7 seconds, and a streak of 366 days 3. Two weeks
  for 200 people with 40 premiums and 200 stacks took 17. Long rate histories, a period from year 1 to
  9999 and 100,000 bad rows were no trouble.
