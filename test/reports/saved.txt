GRID

Thu 2027-03-04  | Hall (10 seats)  | Studio (3 seats)
                |                  |
09:00-10:05     | Data             | Web
                | T1, T2           | T3
                | up to 4          | up to 2

SESSIONS

  Time         Talk  Title  Speakers  Marked  Expected

Thu 2027-03-04 09:00-10:05, Hall: Data
  09:00-09:30  T1    On T1  Ann Lee        4         4
  09:35-10:05  T2    On T2  Bo Chen        4         4

Thu 2027-03-04 09:00-10:05, Studio: Web
  09:00-10:05  T3    On T3  Cy Roe         2         2

WORST CLASHES

None.

UNPLACED TALKS

None.

SUMMARY

Talks placed                3 of 3
Attendees                   6
Marks that can be followed  10 of 10
Marks lost to clashes       0
Talks short of seats        0
