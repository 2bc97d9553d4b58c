id,title,speakers,minutes,topics
D1,Indexes from scratch,Ann Lee,40,Databases
D2,Query plans you can read,Bo Chen,20,Databases; Performance
D3,Migrations without downtime,Cy Okafor,20,Databases
D4,A year of SQLite,Dee Marsh,40,Databases
S1,Passkeys in practice,Eli Novak,40,Security
S2,Threat models for small teams,Fay Duarte,20,Security
S3,Fuzzing a parser,Ann Lee; Gus Berg,40,Security; Testing
S4,Leaked keys,Hal Ito,20,Security
W1,Forms that everyone can use,Ida Roy,40,Web
W2,Smaller pages,Jo Silva,20,Web; Performance
W3,CSS grid in depth,Kit Moss,40,Web
W4,Offline first,Lou Haddad,20,Web
