#!/usr/bin/env python3
"""Plans about 1,000 talks with space for two in three, and checks that the unmarked ones are left out."""
import re

from helpers import report_of, write

ROOMS, DAYS = 20, 17
MORNING, AFTERNOON = ("09:00", "10:00"), ("14:00", "15:00")

# Each kind of talk has its speaker's times and its marks. The best program has every P and every X.
KINDS = {"P": ([MORNING], 9), "X": ([MORNING, AFTERNOON], 10), "Y": ([AFTERNOON], 0)}

days = [f"2027-03-{1 + day:02}" for day in range(DAYS)]
talks = [(f"{kind}{n}", kind, days[n % DAYS]) for n in range(ROOMS * DAYS) for kind in KINDS]

write("talks.csv", "id,title,speakers,minutes,topics", [(code, "Title", code, 60, "") for code, _, _ in talks])
write("rooms.csv", "room,seats", [(f"R{room}", 100) for room in range(ROOMS)])
write("slots.csv", "date,start,end", [(day, *hours) for day in days for hours in (MORNING, AFTERNOON)])
write("availability.csv", "speaker,date,start,end", [(c, d, *hours) for c, k, d in talks for hours in KINDS[k][0]])
write("interests.csv", "attendee,talks", [(f"{c} {n}", c) for c, k, _ in talks for n in range(KINDS[k][1])])

report = report_of("--effort", 1, exit_code=1)
left_out = re.findall(r"^(\w+) +Title", report.split("UNPLACED TALKS")[1], re.MULTILINE)
assert sorted(left_out) == sorted(code for code, kind, _ in talks if kind == "Y"), left_out
