GRID

Thu 2027-03-04  | Hall (10 seats)
                |
09:00-10:00     | Data
                | T2
                | up to 1
                |
10:00-10:40     | Web
                | T1
                | up to 1
                |
10:45-11:15     | Ops
                | T3
                | up to 1

SESSIONS

  Time         Talk  Title  Speakers        Marked  Expected

Thu 2027-03-04 09:00-10:00, Hall: Data
  09:00-10:00  T2    On T2  Ann Lee              1         1

Thu 2027-03-04 10:00-10:40, Hall: Web
  10:00-10:40  T1    On T1  A. Lee               1         1

Thu 2027-03-04 10:45-11:15, Hall: Ops
  10:45-11:15  T3    On T3  Bo Lee; Cy Lee       1         1

WORST CLASHES

None.

UNPLACED TALKS

None.

SPEAKERS TO CHECK

"A. Lee" (T1) and "Ann Lee" (T2) may be one person.

SUMMARY

Talks placed                3 of 3
Attendees                   3
Marks that can be followed  3 of 3
Marks lost to clashes       0
Talks short of seats        0
