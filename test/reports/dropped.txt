GRID

Thu 2027-03-04  | Hall (10 seats)
                |
09:00-10:00     | Data
                | T1
                | up to 1

SESSIONS

  Time         Talk  Title  Speakers  Marked  Expected

Thu 2027-03-04 09:00-10:00, Hall: Data
  09:00-10:00  T1    On T1  Ann Lee        1         1

WORST CLASHES

None.

UNPLACED TALKS

T2  On T2  25 min, 3 marks  no free time was found in a slot that suits it
T3  On T3  25 min, 3 marks  no free time was found in a slot that suits it
T4  On T4  60 min, 3 marks  no free time was found in a slot that suits it

CHANGES

T4 dropped from Thu 2027-03-04 11:00, Hall.

SUMMARY

Talks placed                1 of 4
Attendees                   4
Marks that can be followed  1 of 10
Marks lost to clashes       0
Talks short of seats        0
