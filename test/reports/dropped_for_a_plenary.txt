GRID

Thu 2027-03-04  | Studio (4 seats)  | Hall (10 seats)  | Annex (6 seats)
                |                   |                  |
09:00-09:30     | (closed)          | Data             | (closed)
                |                   | T1               |
                |                   | up to 2          |

SESSIONS

  Time         Talk  Title  Speakers  Marked  Expected

Thu 2027-03-04 09:00-09:30, Hall: Data
  09:00-09:30  T1    On T1  Ann Lee        2         2

WORST CLASHES

None.

UNPLACED TALKS

T2  On T2  30 min, 1 mark  no free time was found in a slot that suits it
T3  On T3  30 min, 1 mark  no free time was found in a slot that suits it

CHANGES

T2 dropped from Thu 2027-03-04 09:00, Studio.
T3 dropped from Thu 2027-03-04 09:00, Annex.

SUMMARY

Talks placed                1 of 3
Attendees                   4
Marks that can be followed  2 of 4
Marks lost to clashes       0
Talks short of seats        0
