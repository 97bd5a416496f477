time,heading,speed,wind_direction,wind_speed
0,315,6,0,14
2,315,6,0,14
4,315,6,0,14
6,315,6,0,14
8,315,6,0,14
10,315,6,0,14
12,315,6,0,14
14,315,6,0,14
16,315,6,0,14
18,315,6,0,14
20,315,6,0,14
22,315,6,0,14
24,315,6,0,14
26,315,6,0,14
28,315,6,0,14
30,315,6,0,14
32,333,5.36,0,14
34,351,4.72,0,14
36,9,4.08,0,14
38,27,3.44,0,14
40,45,2.8,0,14
42,45,3.44,0,14
44,45,4.08,0,14
46,45,4.72,0,14
48,45,5.36,0,14
50,45,6,0,14
52,45,6,0,14
54,45,6,0,14
56,45,6,0,14
58,45,6,0,14
60,45,6,0,14
62,45,6,0,14
64,45,6,0,14
66,45,6,0,14
68,45,6,0,14
70,45,6,0,14
72,45,6,0,14
74,45,6,0,14
76,45,6,0,14
78,45,6,0,14
80,45,6,0,14
82,27,5.24,0,14
84,9,4.48,0,14
86,351,3.72,0,14
88,333,2.96,0,14
90,315,2.2,0,14
92,315,2.96,0,14
94,315,3.72,0,14
96,315,4.48,0,14
98,315,5.24,0,14
100,315,6,0,14
102,315,6,0,14
104,315,6,0,14
106,315,6,0,14
108,315,6,0,14
110,315,6,0,14
112,315,6,0,14
114,315,6,0,14
116,315,6,0,14
118,315,6,0,14
120,315,6,0,14
122,315,6,0,14
124,315,6,0,14
126,315,6,0,14
