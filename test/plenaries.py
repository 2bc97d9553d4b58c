#!/usr/bin/env python3
"""Plans and revises a conference of about 1,000 talks that has plenaries, and checks their slots."""
import collections
import random

from helpers import report_of, saved_rows, write

ROOMS, SLOTS, PEOPLE, TOPICS = 20, 24, 5_000, 70
LINEUPS = {95: [[20, 20, 20, 20], [45, 45], [45, 20, 20], [60, 30]], 45: [[45], [20, 20]]}

rng = random.Random(1)
slots = [(f"2027-03-0{1 + n // 6}", 8 + 2 * (n % 6), 45 if n % 8 == 5 else 95) for n in range(SLOTS)]

# The talks come from a program that leaves two rooms free, and two slots for the keynotes.
minutes = {"K1": 90, "K2": 40}
for _, _, length in slots[1:5] + slots[6:]:
    for _ in range(ROOMS - 2):
        for talk_length in rng.choice(LINEUPS[length]):
            minutes[f"T{len(minutes)}"] = talk_length
topics = collections.defaultdict(lambda: rng.randrange(TOPICS))

write("rooms.csv", "room,seats", [(f"R{room}", 5000 // (5 + room)) for room in range(ROOMS)])
write("slots.csv", "date,start,end", [(d, f"{h}:00", f"{h + m // 60}:{m % 60}") for d, h, m in slots])
write("availability.csv", "speaker,date,start,end", [])
marks = [";".join(["K1", *rng.sample(list(minutes), 6)]) for _ in range(PEOPLE)]
write("interests.csv", "attendee,talks", enumerate(marks))


def plan(plenaries, *options):
    """Checks that every talk is placed and each plenary is alone, and returns each talk's place."""
    rows = [(c, "Title", c, m, topics[c], "yes" * (c in plenaries)) for c, m in minutes.items()]
    write("talks.csv", "id,title,speakers,minutes,topics,plenary", rows)
    report = report_of("--effort", 1, "--save", "program.csv", *options)
    places = {row["id"]: (row["date"], row["start"], row["room"]) for row in saved_rows()}
    assert set(places) == set(minutes)

    closed = {slot_of(places[code]) for code in plenaries}
    for slot in closed:
        assert len({place[2] for place in places.values() if slot_of(place) == slot}) == 1, slot
    assert report.count("(closed)") == len(closed) * (ROOMS - 1)
    return places


def slot_of(place):
    return place[0], int(place[1][:2]) // 2


def moved(before, after):
    return sum(after[code] != place for code, place in before.items())


fresh = plan(["K1", "K2"])
assert fresh["K1"][2] == "R0", "a keynote has the biggest room"
assert plan(["K1", "K2"], "--keep", "program.csv") == fresh, "a program that still works stays"

# Clearing a slot for one more moves about a slot's talks, and not the whole grid.
minutes["K3"] = 90
added = plan(["K1", "K2", "K3"], "--keep", "program.csv")
assert moved(fresh, added) <= 2 * len(minutes) / SLOTS, moved(fresh, added)

# A talk that becomes a plenary could clear its own slot, but it's less trouble to join a keynote.
short = next(code for code in minutes if minutes[code] == 20)
minutes["K3"] = 60
promoted = plan(["K1", "K2", "K3", short], "--keep", "program.csv")
assert moved(added, promoted) == 1, moved(added, promoted)
