# Reviews

## 2027-01-07, at 3984b88
One bug, which takes a rare input. None was found in overtime, premiums, averages or `--department`.

### The bug: a rate is ignored if its blank department holds an invisible character
`<ZWSP>` stands for U+200B, which can come with pasted text. The cell looks empty.

    rules.json   {"time_zone": "America/Chicago", "week_starts": "monday"}

    rates.csv    person,department,from,rate
                 Ann,,,20
                 Ann,<ZWSP>,2027-01-01,25

    shifts.csv   person,department,start,end
                 Ann,Kitchen,2027-01-04 08:00,2027-01-04 16:00

    overtime shifts.csv --rules rules.json --rates rates.csv --from 2027-01-04 --to 2027-01-10 --format csv

- **The right answer** is 8 hours at 25, or 200.00, as it is when the cell has nothing, a space or a
  no-break space. NOTES.md says that invisible characters make no difference to a name, and the rules
  file already calls such a name blank. Refusing the row would also be safe.
- **The program** drops the raise and pays 160.00, marked `complete`, with exit code 0 and no warning.
  U+FEFF and U+200E do the same. With a `departments` list, the row is refused.
- Likewise, a shift with a blank department is refused, but one with only U+200B there is paid, under
  a department that shows no name.

### For the owner to decide
These follow README.md and NOTES.md, but each could hurt someone. All but the last exit with 0.

1. **Should a night shift end the warning about missing earlier days?** Ann works 8 hours a day at 20,
   from Monday 4 January to Saturday, with overtime after 40. The period starts on Thursday, so she's
   due 560.00. If the file leaves out her first three days, she gets 480.00, with a warning. Add Bob's
   shift from Wednesday 22:00 to Thursday 06:00, which the period has to pay, and that warning goes.
   So an employer with night shifts may never see it. The last ticket settled only the like case at
   the end of a period.
2. **Should a name that's only in the rates get a warning?** With Ann's raise to 25 entered under "An",
   she's paid 20 without a word. The `departments` list doesn't catch this.
3. **Should a department that nearly matches another get a warning?** Without a `departments` list,
   "Frontdesk" isn't "Front desk", and a curly apostrophe isn't a straight one, so Ann gets her general
   20 and not that department's 30. A shift in "Kitchn" is missing from `--department Kitchen`, where
   its head can't spot it. README.md says that spacing doesn't matter, but a missing space does.
4. **Should the warning about time outside the period give line numbers?** A shift typed as 2026-01-05
   for 2027-01-05 goes unpaid. The warning only counts such shifts, along with the earlier ones that
   README.md asks for, so the slip is easy to miss.
5. **Should a report name the holidays that it used?** One missing date is paid as an ordinary day,
   with no warning. So are the first hours of a period from 1 January, if a holiday window opened on
   31 December and the file has only the new year's dates.
6. **Should unbroken work count across workdays?** With workdays from midnight, 16:00 to 08:00 is 16
   hours with no daily overtime and no warning.
7. **May a department's head learn a person's rate elsewhere?** Ann has 18 hours at 20 in the department
   and 10 in another. Its detail report shows her week as 28:00 and 860.00, which gives away her other
   rate of 50.
8. The open question in NOTES.md is as described: the report marks a person INCOMPLETE and exits with 1,
   but lists no held shift.

### What was tried
- 1,000 random sets of rules, rates and shifts, to the minute, against a separate model in Python. It
  compared pay lines, held shifts, totals, marks, averages, line numbers and exit codes, for the whole
  report and for one department, and "Drove" to within rounding. That covered both overtime rates, ten
  time zones, clock changes at midnight and by half an hour, and Samoa's skipped day. All agreed.
- A first run disagreed on Havana. The program's time zone data (2026f) keeps it on summer time through
  the winter of 2026-27, and the model's older data (2025b) doesn't. Which is right couldn't be checked,
  so the run above uses Havana's changes of 2024 and 2025.
- Files that were empty, doubled, cut off within a time, linked, piped or not UTF-8, and the program's
  own CSV. Stray quotes, repeated columns, odd times and numbers, repeated JSON fields, and names with
  accents, formulas or control characters. Odd values of `--department`. Full and closed output.
- A year of 109,500 shifts took 9 seconds. 100,000 copies of a row, 10,080 departments for one person
  and a shift that ends in 9999 were no trouble.
