GRID

Thu 2027-03-04  | Hall (10 seats)  | Studio (4 seats)
                |                  |
09:00-10:25     | General          | (closed)
                | T2, T1           |
                | up to 2          |
                |                  |
10:25-10:55     | Data             | Web
                | T3               | T4
                | up to 2          | up to 1

Fri 2027-03-05  | Hall (10 seats)  | Studio (4 seats)
                |                  |
09:00-09:20     | (free)           | (free)

SESSIONS

  Time         Talk  Title  Speakers  Marked  Expected

Thu 2027-03-04 09:00-10:25, Hall: General
  09:00-09:40  T2    On T2  Bo Chen        2         2
  09:45-10:25  T1    On T1  Ann Lee        2         2

Thu 2027-03-04 10:25-10:55, Hall: Data
  10:25-10:55  T3    On T3  Cy Roe         2         2

Thu 2027-03-04 10:25-10:55, Studio: Web
  10:25-10:55  T4    On T4  Di Fox         1         1

WORST CLASHES

None.

UNPLACED TALKS

None.

SUMMARY

Talks placed                4 of 4
Attendees                   3
Marks that can be followed  7 of 7
Marks lost to clashes       0
Talks short of seats        0
