GRID

Thu 2027-03-04  | Hall (10 seats)  | Studio (4 seats)
                |                  |
09:00-10:00     | Data             | (free)
                | T1               |
                | up to 3          |
                |                  |
10:00-10:40     | (free)           | (free)

SESSIONS

  Time         Talk  Title  Speakers  Marked  Expected

Thu 2027-03-04 09:00-10:00, Hall: Data
  09:00-10:00  T1    On T1  Ann Lee        3         3

WORST CLASHES

None.

UNPLACED TALKS

T2  On T2  40 min, 1 mark  no free time was found in a slot that suits it

SUMMARY

Talks placed                1 of 2
Attendees                   3
Marks that can be followed  3 of 4
Marks lost to clashes       0
Talks short of seats        0
