GRID

Thu 2027-03-04  | Hall (10 seats)  | Studio (4 seats)
                |                  |
09:00-10:00     | Data             | Web
                | T1               | T2
                | up to 2          | up to 1

SESSIONS

  Time         Talk  Title  Speakers                         Marked  Expected

Thu 2027-03-04 09:00-10:00, Hall: Data
  09:00-10:00  T1    On T1  Ann Lee (she/her); Cy Roe (R&D)       2         2

Thu 2027-03-04 09:00-10:00, Studio: Web
  09:00-10:00  T2    On T2  Bo Chen (she/her); Di Fox (R&D)       1         1

WORST CLASHES

None.

UNPLACED TALKS

None.

SUMMARY

Talks placed                2 of 2
Attendees                   3
Marks that can be followed  3 of 3
Marks lost to clashes       0
Talks short of seats        0
