MD,INC,AZI
0,0,
600,0,
900,9.5,112
1200,21,118
1500,30.5,121
1800,33,123
2100,33.5,124
2400,34,126
2430,35.2,127
2460,36.5,129
2490,37,130
