GRID

Thu 2027-03-04  | Hall (10 seats)  | Studio (4 seats)
                |                  |
09:00-09:30     | General          | (closed)
                | T3               |
                | up to 1          |

SESSIONS

  Time         Talk  Title  Speakers  Marked  Expected

Thu 2027-03-04 09:00-09:30, Hall: General
  09:00-09:30  T3    On T3  Cy Roe         1         1

WORST CLASHES

None.

UNPLACED TALKS

T1  On T1  30 min, 2 marks  no free time was found in a slot that suits it
T2  On T2  30 min, 2 marks  no free time was found in a slot that suits it

SUMMARY

Talks placed                1 of 3
Attendees                   5
Marks that can be followed  1 of 5
Marks lost to clashes       0
Talks short of seats        0
