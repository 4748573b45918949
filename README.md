# scheduler

A Stet package that schedules tasks under precedences, calendars and shared capacities. SPEC.md describes it.
