GRID

Thu 2027-03-04  | Hall (10 seats)  | Studio (3 seats)
                |                  |
09:00-10:05     | Data             | Web
                | T2               | T3
                | up to 4          | up to 5, 2 seats short

SESSIONS

  Time         Talk  Title  Speakers  Marked  Expected

Thu 2027-03-04 09:00-10:05, Hall: Data
  09:35-10:05  T2    On T2  Bo Chen        4         4

Thu 2027-03-04 09:00-10:05, Studio: Web
  09:00-10:05  T3    On T3  Cy Roe         5         5  2 seats short

WORST CLASHES

None.

UNPLACED TALKS

None.

CHANGES

T1 withdrawn from Thu 2027-03-04 09:00, Hall.

SUMMARY

Talks placed                2 of 2
Attendees                   9
Marks that can be followed  9 of 9
Marks lost to clashes       0
Talks short of seats        1
