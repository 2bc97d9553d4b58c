#!/usr/bin/env python3
"""Plans and revises a conference of about 1,000 talks, and checks the printed report against the input."""
import collections
import itertools
import random
import re

from helpers import report_of, saved_rows, write

ROOMS, DAYS, PEOPLE, TOPICS, CHANGEOVER = 20, 3, 10_000, 70, 5
SLOT_MINUTES = 95
LINEUPS = [[20, 20, 20, 20], [45, 45], [45, 20, 20], [30, 30, 25], [60, 30]]

Talk = collections.namedtuple("Talk", "minutes speaker topic")
Placed = collections.namedtuple("Placed", "code day slot room start end marked expected")

rng = random.Random(1)
seats = {f"R{room}": 5000 // (5 + room) for room in range(ROOMS)}
slots = [(f"2027-03-0{1 + day}", 480 + 120 * n) for day in range(DAYS) for n in range(6)]

# The talks come from a program that leaves one room free, so they can all be placed.
talks, only_day = {}, {}
for (day, _), room in itertools.product(slots, range(ROOMS - 1)):
    topic = rng.randrange(TOPICS)
    for minutes in rng.choice(LINEUPS):
        speaker = f"busy{room}" if rng.random() < 0.2 else f"guest{len(talks)}"
        if speaker.startswith("guest") and rng.random() < 0.2:
            only_day[speaker] = day
        talks[f"T{len(talks)}"] = Talk(minutes, speaker, topic)
codes = rng.sample(list(talks), len(talks))
by_topic = [[code for code in codes if talks[code].topic == topic] for topic in range(TOPICS)]
wishlists = [
    set(rng.sample(codes, 5) + [code for code in rng.choice(by_topic) if rng.random() < 0.5])
    for _ in range(PEOPLE)
]


def clock(minutes):
    return f"{minutes // 60}:{minutes % 60:02}"


def minutes_of(time):
    return 60 * int(time[:2]) + int(time[3:])


def write_talks():
    write("talks.csv", "id,title,minutes,speakers,topics", [(c, "Title", *talks[c]) for c in codes])


write_talks()
write("rooms.csv", "room,seats", seats.items())
write("slots.csv", "date,start,end", [(d, clock(s), clock(s + SLOT_MINUTES)) for d, s in slots])
write("availability.csv", "speaker,date,start,end", [(*row, "", "") for row in only_day.items()])
write("interests.csv", "attendee,talks", [(n, ";".join(sorted(w))) for n, w in enumerate(wishlists)])


def plan(effort, clashes=10, exit_code=0, options=()):
    return report_of("--effort", effort, "--clashes", clashes, *options, exit_code=exit_code)


def placements(report):
    found = []
    for line in report.split("SESSIONS")[1].split("WORST CLASHES")[0].splitlines():
        if heading := re.match(r"\w+ (\S+) (\S+)-\S+, (\w+):", line):
            session = (heading[1], minutes_of(heading[2]), heading[3])
        elif row := re.match(r"  (\S+)-(\S+) +(\w+) +Title +\w+ +(\d+) +(\d+)", line):
            times = minutes_of(row[1]), minutes_of(row[2])
            found.append(Placed(row[3], *session, *times, int(row[4]), int(row[5])))
    return found


def listed_clashes(report):
    """Returns the pair of talks and the number of people for each clash, as they're printed."""
    side = r" +\w+ \S+ \S+ +R\d+ +(\w+) +Title\n"
    found = re.findall(r"(\d+) (?:person|people)" + side + side, report)
    return [(frozenset([a, b]), int(people)) for people, a, b in found]


def lost_to_clashes(report):
    return sum(talk.marked - talk.expected for talk in placements(report))


report = plan(1, clashes=1_000_000)
placed = placements(report)
assert sorted(talk.code for talk in placed) == sorted(codes), "each talk is placed once"

fans = {code: set() for code in codes}
for person, wishlist in enumerate(wishlists):
    for code in wishlist:
        fans[code].add(person)

for talk in placed:
    assert talk.end - talk.start == talks[talk.code].minutes, talk
    assert talk.slot <= talk.start and talk.end <= talk.slot + SLOT_MINUTES, talk
    assert only_day.get(talks[talk.code].speaker, talk.day) == talk.day, talk
    assert talk.expected <= talk.marked == len(fans[talk.code]), talk

clashes = {}
for slot in slots:
    together = [talk for talk in placed if (talk.day, talk.slot) == slot]
    for a, b in itertools.combinations(together, 2):
        gap = max(a.start - b.end, b.start - a.end)
        if a.room == b.room or talks[a.code].speaker == talks[b.code].speaker:
            assert gap >= CHANGEOVER, (a, b)
        if gap < 0 and (both := fans[a.code] & fans[b.code]):
            clashes[frozenset([a.code, b.code])] = len(both)

    for minute in {talk.start for talk in together}:
        running = [talk for talk in together if talk.start <= minute < talk.end]
        interested = set().union(*(fans[talk.code] for talk in running))
        assert sum(talk.expected for talk in running) <= len(interested), (slot, minute)

    peaks = [max((t.expected for t in together if t.room == room), default=0) for room in seats]
    assert peaks == sorted(peaks, reverse=True), f"the rooms of {slot} are given out by size"

listed = listed_clashes(report)
assert dict(listed) == clashes, "every clash is listed, with the people who marked both talks"
assert [people for _, people in listed] == sorted(clashes.values(), reverse=True)

shorter = plan(1)
assert listed_clashes(shorter) == listed[:10], "a shorter list has the worst clashes"
assert f"\n{len(clashes) - 10:,} clashes not shown.\n" in shorter

themes = re.findall(r", R\d+: (.*)", report)
mixed = sum("/" in theme for theme in themes)
assert mixed <= len(themes) / 10, f"{mixed} of {len(themes)} sessions mix topics"
assert lost_to_clashes(report) < 0.6 * lost_to_clashes(plan(0)), "the search avoids clashes"
assert plan(1, clashes=1_000_000) == report, "the same input gives the same program"

# With a quarter of the rooms gone, some talks have to be left out.
few_rooms = list(seats)[: ROOMS * 3 // 4]
write("rooms.csv", "room,seats", [(room, seats[room]) for room in few_rooms])
report = plan(0, exit_code=1)
placed = placements(report)
left_out = re.findall(r"^(T\d+) +Title", report.split("UNPLACED TALKS")[1], re.MULTILINE)
assert sorted([talk.code for talk in placed] + left_out) == sorted(codes), "each is printed once"

for day, slot in slots:
    together = [talk for talk in placed if (talk.day, talk.slot) == (day, slot)]
    for code, room in itertools.product(left_out, few_rooms):
        minutes, speaker, _ = talks[code]
        busy = [t for t in together if t.room == room or talks[t.code].speaker == speaker]
        for start in [slot] + [talk.end + CHANGEOVER for talk in busy]:
            assert not (
                only_day.get(speaker, day) == day
                and start + minutes <= slot + SLOT_MINUTES
                and all(max(start - t.end, t.start - start - minutes) >= CHANGEOVER for t in busy)
            ), f"{code} would fit in {room} on {day} at {clock(start)}"

# With all the rooms but no breaks between the slots, some talks have to wait for their speakers.
write("rooms.csv", "room,seats", seats.items())
slots = [(day, 480 + SLOT_MINUTES * (n % 6)) for n, (day, _) in enumerate(slots)]
write("slots.csv", "date,start,end", [(d, clock(s), clock(s + SLOT_MINUTES)) for d, s in slots])
placed = placements(plan(1, options=["--save", "program.csv"]))
assert sorted(talk.code for talk in placed) == sorted(codes), "each talk is placed once"

for talk in placed:
    in_the_way = [
        other
        for other in placed
        if other != talk and other.day == talk.day and other.start <= talk.start
        if (other.slot, other.room) == (talk.slot, talk.room)
        or talks[other.code].speaker == talks[talk.code].speaker
    ]
    assert talk.start == max([talk.slot] + [other.end + CHANGEOVER for other in in_the_way]), talk
    assert talk.end <= talk.slot + SLOT_MINUTES, talk


def saved_places():
    rows = [row for row in saved_rows() if row["date"]]
    return {row["id"]: (row["date"], minutes_of(row["start"]), row["room"]) for row in rows}


def revise():
    """Revises program.csv, checks the rules, and returns the verb for each talk that has changed."""
    before = saved_places()
    report = plan(1, options=["--keep", "program.csv", "--save", "program.csv"])
    after, placed = saved_places(), placements(report)
    assert list(after.items()) == [(t.code, (t.day, t.start, t.room)) for t in placed]

    for talk in placed:
        assert talk.slot <= talk.start and talk.end <= talk.slot + SLOT_MINUTES, talk
        assert only_day.get(talks[talk.code].speaker, talk.day) == talk.day, talk
    for a, b in itertools.combinations(placed, 2):
        same_session = (a.slot, a.room) == (b.slot, b.room)
        if a.day == b.day and (same_session or talks[a.code].speaker == talks[b.code].speaker):
            assert max(a.start - b.end, b.start - a.end) >= CHANGEOVER, (a, b)

    changes = dict(re.findall(r"^(\w+) (\w+) (?:from|at) ", report.split("CHANGES")[1], re.MULTILINE))
    assert set(changes) == {code for code in before | after if before.get(code) != after.get(code)}
    return changes


# One withdrawal moves nothing, and its marks are still ignored the next time.
withdrawn = next(code for code in codes if talks[code].speaker not in only_day)
codes.remove(withdrawn)
write_talks()
assert revise() == {withdrawn: "withdrawn"}
assert revise() == {}

# Three speakers can no longer come on their days, and two talks need whole sessions, while every
# tenth talk is fixed.
rows = saved_rows()
movable = [row for n, row in enumerate(rows[:-1]) if n % 10 and row["speakers"].startswith("guest")]
displaced = rng.sample(movable, 3)
for row in displaced:
    only_day[row["speakers"]] = next(day for day, _ in slots if day != row["date"])
write("availability.csv", "speaker,date,start,end", [(*row, "", "") for row in only_day.items()])
for code in ["N1", "N2"]:
    talks[code] = Talk(SLOT_MINUTES, f"guest{code}", 0)
    codes.append(code)
write_talks()
fixed = [row["id"] for row in rows[:-1:10]]
places = [(r["id"], r["date"], r["start"], r["room"], "yes" * (r["id"] in fixed)) for r in rows]
write("program.csv", "id,date,start,room,fixed", places)

changes = revise()
assert not set(changes) & set(fixed), "promises are kept"
assert sorted(row["id"] for row in saved_rows() if row["fixed"]) == sorted(fixed)
assert changes.pop("N1") == changes.pop("N2") == "added"
assert set(changes.values()) == {"moved"} and len(changes) <= 3 * 2 + 2, changes
