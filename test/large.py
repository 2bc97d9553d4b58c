#!/usr/bin/env python3
"""Plans and revises a conference of about 1,000 talks, and checks the printed report against the input."""
import collections
import dataclasses
import itertools
import random
import re

from helpers import report_of, saved_rows, write

ROOMS, DAYS, SLOTS_PER_DAY, PEOPLE, TOPICS, CHANGEOVER = 20, 3, 6, 10_000, 70, 5
SLOT_MINUTES = 95
LINEUPS = [[20, 20, 20, 20], [45, 45], [45, 20, 20], [30, 30, 25], [60, 30]]

Talk = collections.namedtuple("Talk", "minutes speaker topic")
Placed = collections.namedtuple("Placed", "code day slot room start end marked expected")


@dataclasses.dataclass(frozen=True)
class Conference:
    talks: dict  # by id, in the order of talks.csv
    seats: dict  # by room, the largest first
    slots: list  # each one's day and first minute
    only_day: dict  # for the speakers who can't always come
    wishlists: list

    def but(self, **changes):
        return dataclasses.replace(self, **changes)

    def speaker(self, talk):
        return self.talks[talk.code].speaker

    def can_come(self, speaker, day):
        return self.only_day.get(speaker, day) == day

    def plan(self, *options, effort=1, exit_code=0):
        """Writes the five files, and returns the report."""
        write("talks.csv", "id,title,minutes,speakers,topics", [(c, "Title", *t) for c, t in self.talks.items()])
        write("rooms.csv", "room,seats", self.seats.items())
        write("slots.csv", "date,start,end", [(d, clock(s), clock(s + SLOT_MINUTES)) for d, s in self.slots])
        write("availability.csv", "speaker,date,start,end", [(*row, "", "") for row in self.only_day.items()])
        write("interests.csv", "attendee,talks", enumerate(";".join(sorted(w)) for w in self.wishlists))
        return report_of("--effort", effort, *options, exit_code=exit_code)


def slots_every(minutes):
    return [(f"2027-03-0{1 + day}", 480 + minutes * n) for day in range(DAYS) for n in range(SLOTS_PER_DAY)]


def draw_conference(rng):
    """The talks come from a program that leaves one room free, so they can all be placed."""
    slots = slots_every(120)
    talks, only_day = {}, {}
    for (day, _), room in itertools.product(slots, range(ROOMS - 1)):
        topic = rng.randrange(TOPICS)
        for minutes in rng.choice(LINEUPS):
            speaker = f"busy{room}" if rng.random() < 0.2 else f"guest{len(talks)}"
            if speaker.startswith("guest") and rng.random() < 0.2:
                only_day[speaker] = day
            talks[f"T{len(talks)}"] = Talk(minutes, speaker, topic)

    codes = rng.sample(list(talks), len(talks))
    by_topic = [[code for code in codes if talks[code].topic == topic] for topic in range(TOPICS)]
    wishlists = [
        set(rng.sample(codes, 5) + [code for code in rng.choice(by_topic) if rng.random() < 0.5])
        for _ in range(PEOPLE)
    ]
    seats = {f"R{room}": 5000 // (5 + room) for room in range(ROOMS)}
    return Conference({code: talks[code] for code in codes}, seats, slots, only_day, wishlists)


# Reading the report and the saved program.


def clock(minutes):
    return f"{minutes // 60}:{minutes % 60:02}"


def minutes_of(time):
    return 60 * int(time[:2]) + int(time[3:])


def placements(report):
    found = []
    for line in report.split("SESSIONS")[1].split("WORST CLASHES")[0].splitlines():
        if heading := re.match(r"\w+ (\S+) (\S+)-\S+, (\w+):", line):
            session = (heading[1], minutes_of(heading[2]), heading[3])
        elif row := re.match(r"  (\S+)-(\S+) +(\w+) +Title +\w+ +(\d+) +(\d+)", line):
            times = minutes_of(row[1]), minutes_of(row[2])
            found.append(Placed(row[3], *session, *times, int(row[4]), int(row[5])))
    return found


def listed_clashes(report):
    """Returns the pair of talks and the number of people for each clash, as they're printed."""
    side = r" +\w+ \S+ \S+ +R\d+ +(\w+) +Title\n"
    found = re.findall(r"(\d+) (?:person|people)" + side + side, report)
    return [(frozenset([a, b]), int(people)) for people, a, b in found]


def lost_to_clashes(report):
    return sum(talk.marked - talk.expected for talk in placements(report))


def saved_places():
    rows = [row for row in saved_rows() if row["date"]]
    return {row["id"]: (row["date"], minutes_of(row["start"]), row["room"]) for row in rows}


# The checks that scenes share.


def in_slot(placed, slot):
    return [talk for talk in placed if (talk.day, talk.slot) == slot]


def gap(a, b):
    return max(a.start - b.end, b.start - a.end)


def need_changeover(conference, a, b):
    same_session = (a.slot, a.room) == (b.slot, b.room)
    return a.day == b.day and (same_session or conference.speaker(a) == conference.speaker(b))


def check_rules(conference, placed, left_out=()):
    assert sorted([*(talk.code for talk in placed), *left_out]) == sorted(conference.talks), "each is printed once"
    for talk in placed:
        assert talk.end - talk.start == conference.talks[talk.code].minutes, talk
        assert talk.slot <= talk.start and talk.end <= talk.slot + SLOT_MINUTES, talk
        assert conference.can_come(conference.speaker(talk), talk.day), talk
    for a, b in itertools.combinations(placed, 2):
        assert not need_changeover(conference, a, b) or gap(a, b) >= CHANGEOVER, (a, b)


def fans_by_talk(conference):
    fans = {code: set() for code in conference.talks}
    for person, wishlist in enumerate(conference.wishlists):
        for code in wishlist:
            fans[code].add(person)
    return fans


def check_crowds(conference, placed):
    fans = fans_by_talk(conference)
    for talk in placed:
        assert talk.expected <= talk.marked == len(fans[talk.code]), talk

    for slot in conference.slots:
        together = in_slot(placed, slot)
        for minute in {talk.start for talk in together}:
            running = [talk for talk in together if talk.start <= minute < talk.end]
            interested = set().union(*(fans[talk.code] for talk in running))
            assert sum(talk.expected for talk in running) <= len(interested), (slot, minute)

        peaks = [max((t.expected for t in together if t.room == room), default=0) for room in conference.seats]
        assert peaks == sorted(peaks, reverse=True), f"the rooms of {slot} are given out by size"


def true_clashes(conference, placed):
    fans, clashes = fans_by_talk(conference), {}
    for slot in conference.slots:
        for a, b in itertools.combinations(in_slot(placed, slot), 2):
            if gap(a, b) < 0 and (both := fans[a.code] & fans[b.code]):
                clashes[frozenset([a.code, b.code])] = len(both)
    return clashes


def revise(conference):
    """Revises program.csv, checks the rules, and returns the verb for each talk that has changed."""
    before = saved_places()
    report = conference.plan("--keep", "program.csv", "--save", "program.csv")
    after, placed = saved_places(), placements(report)
    assert list(after.items()) == [(t.code, (t.day, t.start, t.room)) for t in placed]
    check_rules(conference, placed)

    changes = dict(re.findall(r"^(\w+) (\w+) (?:from|at) ", report.split("CHANGES")[1], re.MULTILINE))
    assert set(changes) == {code for code in before | after if before.get(code) != after.get(code)}
    return changes


# The scenes.


def a_fresh_program_is_right_and_good(conference):
    report = conference.plan("--clashes", 1_000_000)
    placed = placements(report)
    check_rules(conference, placed)
    check_crowds(conference, placed)

    clashes, listed = true_clashes(conference, placed), listed_clashes(report)
    assert dict(listed) == clashes, "every clash is listed, with the people who marked both talks"
    assert [people for _, people in listed] == sorted(clashes.values(), reverse=True)

    shorter = conference.plan("--clashes", 10)
    assert listed_clashes(shorter) == listed[:10], "a shorter list has the worst clashes"
    assert f"\n{len(clashes) - 10:,} clashes not shown.\n" in shorter

    themes = re.findall(r", R\d+: (.*)", report)
    mixed = sum("/" in theme for theme in themes)
    assert mixed <= len(themes) / 10, f"{mixed} of {len(themes)} sessions mix topics"
    assert lost_to_clashes(report) < 0.6 * lost_to_clashes(conference.plan(effort=0)), "the search avoids clashes"
    assert conference.plan("--clashes", 1_000_000) == report, "the same input gives the same program"


def no_gap_could_hold_a_talk_that_is_left_out(conference):
    report = conference.plan(effort=0, exit_code=1)
    placed = placements(report)
    left_out = re.findall(r"^(T\d+) +Title", report.split("UNPLACED TALKS")[1], re.MULTILINE)
    check_rules(conference, placed, left_out)

    for day, slot in conference.slots:
        together = in_slot(placed, (day, slot))
        for code, room in itertools.product(left_out, conference.seats):
            minutes, speaker, _ = conference.talks[code]
            busy = [t for t in together if t.room == room or conference.speaker(t) == speaker]
            for start in [slot] + [talk.end + CHANGEOVER for talk in busy]:
                assert not (
                    conference.can_come(speaker, day)
                    and start + minutes <= slot + SLOT_MINUTES
                    and all(max(start - t.end, t.start - start - minutes) >= CHANGEOVER for t in busy)
                ), f"{code} would fit in {room} on {day} at {clock(start)}"


def talks_wait_no_longer_than_they_must(conference):
    """Leaves the program in program.csv."""
    placed = placements(conference.plan("--save", "program.csv"))
    check_rules(conference, placed)
    for talk in placed:
        earlier = [other for other in placed if other != talk and other.start <= talk.start]
        in_the_way = [other for other in earlier if need_changeover(conference, talk, other)]
        assert talk.start == max([talk.slot] + [other.end + CHANGEOVER for other in in_the_way]), talk


def a_withdrawal_moves_nothing(conference):
    """Revises program.csv, and returns the conference without that talk."""
    withdrawn = next(code for code, talk in conference.talks.items() if talk.speaker not in conference.only_day)
    smaller = conference.but(talks={code: talk for code, talk in conference.talks.items() if code != withdrawn})
    assert revise(smaller) == {withdrawn: "withdrawn"}
    assert revise(smaller) == {}, "its marks are still ignored the next time"
    return smaller


def few_talks_move_around_promises(conference, rng):
    """Three speakers can no longer come on their days, and two new talks need whole sessions."""
    rows = saved_rows()
    placed_rows = [row for row in rows if row["date"]]
    fixed = [row["id"] for row in placed_rows[::10]]
    places = [(r["id"], r["date"], r["start"], r["room"], "yes" * (r["id"] in fixed)) for r in rows]
    write("program.csv", "id,date,start,room,fixed", places)

    movable = [row for row in placed_rows if row["id"] not in fixed and row["speakers"].startswith("guest")]
    new_days = {
        row["speakers"]: next(day for day, _ in conference.slots if day != row["date"])
        for row in rng.sample(movable, 3)
    }
    new_talks = {code: Talk(SLOT_MINUTES, f"guest{code}", 0) for code in ["N1", "N2"]}

    changes = revise(conference.but(talks=conference.talks | new_talks, only_day=conference.only_day | new_days))
    assert not set(changes) & set(fixed), "promises are kept"
    assert sorted(row["id"] for row in saved_rows() if row["fixed"]) == sorted(fixed)
    assert changes.pop("N1") == changes.pop("N2") == "added"
    assert set(changes.values()) == {"moved"} and len(changes) <= 3 * 2 + 2, changes


def main():
    rng = random.Random(1)
    conference = draw_conference(rng)
    a_fresh_program_is_right_and_good(conference)

    few_rooms = dict(list(conference.seats.items())[: ROOMS * 3 // 4])
    no_gap_could_hold_a_talk_that_is_left_out(conference.but(seats=few_rooms))

    # With no breaks, some talks have to wait for their speakers. Each of these scenes goes on from
    # the program that the one before it saved.
    no_breaks = conference.but(slots=slots_every(SLOT_MINUTES))
    talks_wait_no_longer_than_they_must(no_breaks)
    one_talk_fewer = a_withdrawal_moves_nothing(no_breaks)
    few_talks_move_around_promises(one_talk_fewer, rng)


main()
