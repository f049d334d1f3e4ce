#!/bin/sh
# Runs the built program on 28,000 shifts, which is far more than a pay period has, and then on the
# largest rates that the inputs allow.
set -eu

cat > rules.json <<'END'
{
  "time_zone": "America/Chicago",
  "week_starts": "monday",
  "daily": [{"after_hours": 8, "multiplier": 1.5}],
  "weekly": [{"after_hours": 40, "multiplier": 1.5}]
}
END

# 1,000 people each work 9 hours on every day of February 2027, which is four whole weeks.
awk 'BEGIN { print "person,rate"; for (p = 0; p < 1000; p++) print "P" p ",20" }' > rates.csv
awk 'BEGIN {
  print "person,department,start,end"
  for (day = 1; day <= 28; day++)
    for (p = 0; p < 1000; p++)
      printf "P%d,D%d,2027-02-%02d 08:00,2027-02-%02d 17:00\n", p, (p + day) % 20, day, day
}' > shifts.csv
set -- shifts.csv --rules rules.json --rates rates.csv --from 2027-02-01 --to 2027-02-28

# Checks that the totals by person and by department are both this.
expect_totals() {
  found=$(tr -s ' ' < out | grep -cxF "Total $1") || true
  [ "$found" = 2 ] || { echo "expected two totals of $1, but got: $(grep Total out)"; exit 1; }
}

# Each week has 40 regular hours and 23 of overtime.
"$PROGRAM" "$@" > out
expect_totals '160,000:00 92,000:00 0:00 252,000:00 5,960,000.00'

choose_average() {
  sed 's/"time_zone"/"overtime_rate": "weighted_average", &/' rules.json > averaged.json
  mv averaged.json rules.json
}

# With one rate the pay is the same, and each person has four averages.
choose_average
"$PROGRAM" "$@" --format detail > out
expect_totals '160,000:00 92,000:00 0:00 252,000:00 5,960,000.00'
found=$(tr -s ' ' < out | grep -cF ' 63:00 1,260.00 20.00') || true
[ "$found" = 4000 ] || { echo "expected 4000 averages, but got $found"; exit 1; }

# A department has 50 people each day, so a twentieth of all that. Each of its 1,400 shifts has
# overtime, and none is in the same week as another of its person's.
"$PROGRAM" "$@" --format detail --department d7 > out
expect_totals '8,000:00 4,600:00 0:00 12,600:00 298,000.00'
found=$(tr -s ' ' < out | grep -cF ' 63:00 1,260.00 20.00') || true
[ "$found" = 1400 ] || { echo "expected 1400 averages, but got $found"; exit 1; }

cat > rules.json <<'END'
{
  "time_zone": "UTC",
  "week_starts": "monday",
  "daily": [{"after_hours": 0, "multiplier": 100}],
  "premiums": [{"name": "a", "multiplier": 100, "per_hour": 1000000}, {"name": "b", "multiplier": 2}],
  "stacks": [["overtime", "a", "b"]]
}
END
printf 'person,rate\nP0,1000000\n' > rates.csv
printf 'person,department,start,end\nP0,D0,2027-02-01 00:00,2027-03-01 00:00\n' > shifts.csv

# That's 672 hours at 200 times 2,000,000.
"$PROGRAM" "$@" > out 2> err
expect_totals '0:00 672:00 0:00 672:00 268,800,000,000.00'

# The average is 101 times 2,000,000, and overtime adds 99 times that.
choose_average
"$PROGRAM" "$@" --format detail > out 2> err
expect_totals '0:00 672:00 0:00 672:00 13,574,400,000,000.00'
