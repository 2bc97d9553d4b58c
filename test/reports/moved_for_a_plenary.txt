GRID

Thu 2027-03-04  | Hall (10 seats)  | Studio (4 seats)
                |                  |
09:00-09:30     | Data             | (closed)
                | T1               |
                | up to 2          |
                |                  |
11:00-11:30     | Ops              | Web
                | T3               | T2
                | up to 2          | up to 1

SESSIONS

  Time         Talk  Title  Speakers  Marked  Expected

Thu 2027-03-04 09:00-09:30, Hall: Data
  09:00-09:30  T1    On T1  Ann Lee        2         2

Thu 2027-03-04 11:00-11:30, Hall: Ops
  11:00-11:30  T3    On T3  Cy Roe         2         2

Thu 2027-03-04 11:00-11:30, Studio: Web
  11:00-11:30  T2    On T2  Bo Chen        1         1

WORST CLASHES

None.

UNPLACED TALKS

None.

CHANGES

T2 moved from Thu 2027-03-04 09:00, Studio to Thu 2027-03-04 11:00, Studio.

SUMMARY

Talks placed                3 of 3
Attendees                   3
Marks that can be followed  5 of 5
Marks lost to clashes       0
Talks short of seats        0
