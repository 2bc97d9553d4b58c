attendee,talks
guest01,D1; D2; D4
guest02,W1; W3; W4
guest03,D2; D3; W3
guest04,D1; D2; D4
guest05,D3; D4
guest06,D1; S1; S2; S4; W3
guest07,D1; D2; D3; S1; S3; S4; W1
guest08,D3; S1; S4
guest09,D1; W1; W2; W3
guest10,D4; W1; W2; W3; W4
guest11,D2; D3; D4
guest12,D2; D3; D4; W2
guest13,D1; D3; D4; W1
guest14,D1; S3; W2; W3; W4
guest15,D2; S1; S3; S4; W4
guest16,S1; S2; S3; S4; W3
guest17,S1; W1; W2; W3
guest18,D1; D2; S2; S4; W2; W3; W4
guest19,D2; D3; S1; W4
guest20,D2; D3; D4; S1; W2
guest21,D4; S1; S3; S4
guest22,D2; D4; S1; S3; W2
guest23,D1; W1; W2; W3
guest24,S1; S3; W2; W3; W4
