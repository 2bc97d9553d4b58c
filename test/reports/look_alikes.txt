GRID

Thu 2027-03-04  | Hall (10 seats)  | Studio (4 seats)  | Annex (2 seats)
                |                  |                   |
09:00-10:00     | Data             | Web               | Ops
                | T1               | T2                | T3
                | up to 3          | up to 2           | up to 1

SESSIONS

  Time         Talk  Title  Speakers                   Marked  Expected

Thu 2027-03-04 09:00-10:00, Hall: Data
  09:00-10:00  T1    On T1  Ann Lee; José García            3         3

Thu 2027-03-04 09:00-10:00, Studio: Web
  09:00-10:00  T2    On T2  Jose GARCIA (Acme); A.Lee       2         2

Thu 2027-03-04 09:00-10:00, Annex: Ops
  09:00-10:00  T3    On T3  Dr. Ann Lee                     1         1

WORST CLASHES

None.

UNPLACED TALKS

None.

SPEAKERS TO CHECK

"Ann Lee" (T1) and "A.Lee" (T2) may be one person.
"José García" (T1) and "Jose GARCIA (Acme)" (T2) may be one person.
"Ann Lee" (T1) and "Dr. Ann Lee" (T3) may be one person.
"A.Lee" (T2) and "Dr. Ann Lee" (T3) may be one person.

SUMMARY

Talks placed                3 of 3
Attendees                   6
Marks that can be followed  6 of 6
Marks lost to clashes       0
Talks short of seats        0
