GRID

Thu 2027-03-04  | Studio (4 seats)  | Hall (10 seats)  | Annex (6 seats)
                |                   |                  |
09:00-10:05     | (closed)          | Data / Web       | (closed)
                |                   | T1, T2           |
                |                   | up to 2          |

SESSIONS

  Time         Talk  Title  Speakers  Marked  Expected

Thu 2027-03-04 09:00-10:05, Hall: Data / Web
  09:00-09:30  T1    On T1  Ann Lee        2         2
  09:35-10:05  T2    On T2  Bo Chen        1         1

WORST CLASHES

None.

UNPLACED TALKS

None.

SUMMARY

Talks placed                2 of 2
Attendees                   3
Marks that can be followed  3 of 3
Marks lost to clashes       0
Talks short of seats        0
