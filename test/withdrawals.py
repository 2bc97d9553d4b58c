#!/usr/bin/env python3
"""Revises a full grid of 1,000 talks while others are waiting, and checks the answers and the time."""
import random
import resource

from helpers import run, write

ROOMS, SLOTS = 20, 25

# README.md's second is on four cores. Processor time is what other scripts beside this one don't add to.
MOST_PROCESSOR_SECONDS = 4 * 1.0

slots = [(f"2027-03-0{1 + n // 5}", 10 + n % 5) for n in range(SLOTS)]
places = [(day, f"{hour}:{m}", f"R{r}") for day, hour in slots for r in range(ROOMS) for m in ("00", "25")]
published = {f"T{n}": place for n, place in enumerate(places)}


def revise(talks, saved, marks=(), availability=()):
    """Checks the time, and returns the exit code and the lines of CHANGES."""
    write("talks.csv", "id,title,minutes,speakers,topics,plenary", [(c, "Title", *t) for c, t in talks.items()])
    write("program.csv", "id,date,start,room", [(c, *saved.get(c, ("", "", ""))) for c in talks | saved])
    write("interests.csv", "attendee,talks", enumerate(marks))
    write("availability.csv", "speaker,date,start,end", availability)

    before = resource.getrusage(resource.RUSAGE_CHILDREN).ru_utime
    result = run("--keep", "program.csv")
    seconds = resource.getrusage(resource.RUSAGE_CHILDREN).ru_utime - before
    assert result.returncode < 2, result.stderr
    assert seconds < MOST_PROCESSOR_SECONDS, f"it took {seconds:.1f} seconds of processor time"
    return result.returncode, result.stdout.split("CHANGES")[1].split("SUMMARY")[0].strip().splitlines()


write("rooms.csv", "room,seats", [(f"R{room}", 100) for room in range(ROOMS)])
write("slots.csv", "date,start,end", [(day, f"{hour}:00", f"{hour}:45") for day, hour in slots])

everyone = {code: (20, "", "", "") for code in published}
others = {code: talk for code, talk in everyone.items() if code != "T0"}
freed = "Mon 2027-03-01 10:00, R0."
assert revise(others | {"U": (45, "", "", "")}, published) == (1, [f"T0 withdrawn from {freed}"])
assert revise(everyone | {"U": (45, "", "", "")}, published) == (1, ["None."])
assert revise(others | {"U": (20, "", "", "")}, published) == (
    0,
    [f"U added at {freed}", f"T0 withdrawn from {freed}"],
)

# Any number of talks may be waiting, for any reason, and a few of them may all fit the freed time.
for seed in range(12):
    rng = random.Random(seed)
    saved = dict(list(published.items())[: -2 * ROOMS])
    talks = {code: (20, "Busy" * (saved[code][2] == "R0"), rng.randrange(30), "") for code in saved}

    # The last slot has a plenary, or else a long talk in every room.
    is_plenary = rng.random() < 0.5
    for room in range(1 if is_plenary else ROOMS):
        saved[f"K{room}"] = ("2027-03-05", "14:00", f"R{room}")
        talks[f"K{room}"] = (45, "", "", "yes" * is_plenary)

    # Busy speaks all day, and Away can only come to the last slot.
    hopeless = [(45, "", 0, ""), (20, "Busy", 0, ""), (20, "", 0, "yes"), (20, "Away", 0, ""), (50, "", 0, "")]
    kinds = rng.sample(hopeless, rng.randint(1, 5))
    talks |= {f"W{n}": rng.choice(kinds) for n in range(rng.choice([1, 20, 250]))}
    freed = rng.sample([c for c in saved if saved[c][1].endswith("25") and not talks[c][1]], rng.choice([0, 3, 400]))
    hopefuls = {f"U{n}": (20, "", rng.randrange(30), "") for n in range(min(len(freed), rng.choice([0, 1, 3, 8])))}
    talks = {code: talk for code, talk in (talks | hopefuls).items() if code not in freed}

    marks = [";".join(rng.sample(list(talks), 6)) for _ in range(2000)]
    away = [("Away", "2027-03-05", "14:00", "14:45")] * any(talk[1] == "Away" for talk in talks.values())
    _, changes = revise(talks, saved, marks, away)
    verbs = dict(line.split()[:2] for line in changes if line != "None.")
    expected = dict.fromkeys(hopefuls, "added") | dict.fromkeys(freed, "withdrawn")
    assert verbs == expected, (seed, verbs)
