{
  "time_zone": "America/Los_Angeles",
  "week_starts": "monday",
  "day_starts": "00:00",
  "daily": [{"after_hours": 8, "multiplier": 1.5}, {"after_hours": 12, "multiplier": 2}],
  "weekly": [{"after_hours": 40, "multiplier": 1.5}],
  "consecutive": {
    "after_days": 6,
    "resets_each_week": true,
    "tiers": [{"after_hours": 0, "multiplier": 1.5}, {"after_hours": 8, "multiplier": 2}]
  },
  "overtime_rate": "own",
  "premiums": [
    {"name": "night", "from": "22:00", "to": "06:00", "per_hour": 2},
    {"name": "holiday", "on": ["holiday"], "multiplier": 2, "in_average": false}
  ],
  "stacks": [["overtime", "night"], ["holiday", "night"]],
  "departments": ["Front desk", "Grounds", "Kitchen", "Laundry"]
}
