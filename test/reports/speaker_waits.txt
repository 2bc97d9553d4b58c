GRID

Thu 2027-03-04  | Hall (10 seats)  | Studio (4 seats)
                |                  |
09:00-10:00     | Data             | (free)
                | T1               |
                | up to 3          |
                |                  |
10:00-10:50     | Ops              | Web
                | T3               | T2
                | up to 3          | up to 1

SESSIONS

  Time         Talk  Title  Speakers  Marked  Expected

Thu 2027-03-04 09:00-10:00, Hall: Data
  09:00-10:00  T1    On T1  Ann Lee        3         3

Thu 2027-03-04 10:00-10:50, Hall: Ops
  10:00-10:50  T3    On T3  Bo Chen        3         3

Thu 2027-03-04 10:00-10:50, Studio: Web
  10:05-10:45  T2    On T2  Ann Lee        1         1

WORST CLASHES

None.

UNPLACED TALKS

None.

SUMMARY

Talks placed                3 of 3
Attendees                   6
Marks that can be followed  7 of 7
Marks lost to clashes       0
Talks short of seats        0
