GRID

Thu 2027-03-04  | Hall (10 seats)  | Studio (4 seats)
                |                  |
09:00-10:00     | General          | (closed)
                | T1               |
                | up to 2          |
                |                  |
11:00-11:30     | Data             | Web
                | T2               | T3
                | up to 2          | up to 1

SESSIONS

  Time         Talk  Title  Speakers  Marked  Expected

Thu 2027-03-04 09:00-10:00, Hall: General
  09:00-10:00  T1    On T1  Ann Lee        2         2

Thu 2027-03-04 11:00-11:30, Hall: Data
  11:00-11:30  T2    On T2  Bo Chen        3         2

Thu 2027-03-04 11:00-11:30, Studio: Web
  11:00-11:30  T3    On T3  Cy Roe         2         1

WORST CLASHES

2 people  Thu 2027-03-04 11:00-11:30  Hall    T2  On T2
          Thu 2027-03-04 11:00-11:30  Studio  T3  On T3

UNPLACED TALKS

None.

SUMMARY

Talks placed                3 of 3
Attendees                   5
Marks that can be followed  5 of 7
Marks lost to clashes       2
Talks short of seats        0
