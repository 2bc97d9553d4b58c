GRID

Thu 2027-03-04  | Hall (10 seats)  | Studio (4 seats)
                |                  |
09:00-10:00     | Data             | (free)
                | T1               |
                | up to 3          |
                |                  |
10:00-10:40     | Web              | (free)
                | T2               |
                | up to 1          |

SESSIONS

  Time         Talk  Title  Speakers  Marked  Expected

Thu 2027-03-04 09:00-10:00, Hall: Data
  09:00-10:00  T1    On T1  Ann Lee        3         3

Thu 2027-03-04 10:00-10:40, Hall: Web
  10:00-10:40  T2    On T2  Ann Lee        1         1

WORST CLASHES

None.

UNPLACED TALKS

None.

SUMMARY

Talks placed                2 of 2
Attendees                   3
Marks that can be followed  4 of 4
Marks lost to clashes       0
Talks short of seats        0
