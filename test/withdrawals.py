#!/usr/bin/env python3
"""Revises a full grid of 1,000 talks while others are waiting, and checks the answers and the time."""
import os
import resource
import subprocess

ROOMS, SLOTS = 20, 25

# README.md's second is on four cores. Processor time is what other scripts beside this one don't add to.
MOST_PROCESSOR_SECONDS = 4 * 1.0

slots = [(f"2027-03-0{1 + n // 5}", 10 + n % 5) for n in range(SLOTS)]
places = [(day, f"{hour}:{m}", f"R{r}") for day, hour in slots for r in range(ROOMS) for m in ("00", "25")]
published = {f"T{n}": place for n, place in enumerate(places)}


def write(name, header, rows):
    with open(name, "w") as file:
        file.writelines(",".join(map(str, row)) + "\n" for row in [[header], *rows])


def revise(talks, saved, marks=(), availability=()):
    """Checks the time, and returns the exit code and the lines of CHANGES."""
    write("talks.csv", "id,title,minutes,speakers,topics,plenary", [(c, "Title", *t) for c, t in talks.items()])
    write("program.csv", "id,date,start,room", [(c, *saved.get(c, ("", "", ""))) for c in talks | saved])
    write("interests.csv", "attendee,talks", enumerate(marks))
    write("availability.csv", "speaker,date,start,end", availability)

    before = resource.getrusage(resource.RUSAGE_CHILDREN).ru_utime
    result = subprocess.run([os.environ["PROGRAM"], ".", "--keep", "program.csv"], capture_output=True, text=True)
    seconds = resource.getrusage(resource.RUSAGE_CHILDREN).ru_utime - before
    assert result.returncode < 2, result.stderr
    assert seconds < MOST_PROCESSOR_SECONDS, f"it took {seconds:.1f} seconds of processor time"
    return result.returncode, result.stdout.split("CHANGES")[1].split("SUMMARY")[0].strip().splitlines()


write("rooms.csv", "room,seats", [(f"R{room}", 100) for room in range(ROOMS)])
write("slots.csv", "date,start,end", [(day, f"{hour}:00", f"{hour}:45") for day, hour in slots])

everyone = {code: (20, "", "", "") for code in published}
others = {code: talk for code, talk in everyone.items() if code != "T0"}
freed = "Mon 2027-03-01 10:00, R0."
assert revise(others | {"U": (45, "", "", "")}, published) == (1, [f"T0 withdrawn from {freed}"])
assert revise(everyone | {"U": (45, "", "", "")}, published) == (1, ["None."])
assert revise(others | {"U": (20, "", "", "")}, published) == (
    0,
    [f"U added at {freed}", f"T0 withdrawn from {freed}"],
)
