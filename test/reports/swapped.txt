GRID

Thu 2027-03-04  | Hall (10 seats)  | Studio (3 seats)
                |                  |
09:00-09:45     | Data             | Web
                | T4               | T2
                | up to 1          | up to 2

Fri 2027-03-05  | Hall (10 seats)  | Studio (3 seats)
                |                  |
09:00-09:45     | Ops              | Data
                | T3               | T1
                | up to 1          | up to 1

SESSIONS

  Time         Talk  Title  Speakers  Marked  Expected

Thu 2027-03-04 09:00-09:45, Hall: Data
  09:00-09:45  T4    On T4  Di Fox         1         1

Thu 2027-03-04 09:00-09:45, Studio: Web
  09:00-09:45  T2    On T2  Bo Chen        2         2

Fri 2027-03-05 09:00-09:45, Hall: Ops
  09:00-09:45  T3    On T3  Cy Roe         2         1

Fri 2027-03-05 09:00-09:45, Studio: Data
  09:00-09:45  T1    On T1  Ann Lee        2         1

WORST CLASHES

2 people  Fri 2027-03-05 09:00-09:45  Studio  T1  On T1
          Fri 2027-03-05 09:00-09:45  Hall    T3  On T3

UNPLACED TALKS

None.

CHANGES

T1 moved from Thu 2027-03-04 09:00, Hall to Fri 2027-03-05 09:00, Studio.
T4 moved from Fri 2027-03-05 09:00, Studio to Thu 2027-03-04 09:00, Hall.

SUMMARY

Talks placed                4 of 4
Attendees                   5
Marks that can be followed  5 of 7
Marks lost to clashes       2
Talks short of seats        0
