speaker,date,start,end
Eli Novak,2027-03-04,13:00,18:00
Ann Lee,2027-03-04,09:00,12:00
