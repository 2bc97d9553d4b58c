GRID

Thu 2027-03-04  | Hall (10 seats)  | Studio (4 seats)
                |                  |
09:00-09:30     | Data             | (free)
                | T2               |
                | up to 1          |

SESSIONS

  Time         Talk  Title  Speakers  Marked  Expected

Thu 2027-03-04 09:00-09:30, Hall: Data
  09:00-09:30  T2    On T2  Bo Chen        1         1

WORST CLASHES

None.

UNPLACED TALKS

T1  On T1  90 min, 2 marks  it's longer than any slot

SUMMARY

Talks placed                1 of 2
Attendees                   2
Marks that can be followed  1 of 3
Marks lost to clashes       0
Talks short of seats        0
