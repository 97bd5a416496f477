time,heading,speed,wind_direction,wind_speed
0,315,6,0,13
2,315,6,0,13
4,315,6,0,13
6,315,6,0,13
8,315,6,0,13
10,315,6,0,13
12,315,6,0,13
14,315,6,0,13
16,315,6,0,13
18,315,6,0,13
20,315,6,0,13
22,315,6,0,13
24,315,6,0,13
26,315,6,0,13
28,315,6,0,13
30,315,6,0,13
32,337.5,5.55,0,13
34,0,5.1,0,13
36,22.5,4.65,0,13
38,45,4.2,0,13
40,45,4.56,0,13
42,45,4.92,0,13
44,45,5.28,0,13
46,45,5.64,0,13
48,45,6,0,13
50,45,6,0,13
52,45,6,0,13
54,45,6,0,13
56,45,6,0,13
58,45,6,0,13
60,45,6,0,13
62,45,6,0,13
64,45,6,0,13
66,45,6,0,13
68,45,6,0,13
70,45,6,0,13
72,45,6,0,13
74,45,6,0,13
76,45,6,0,13
78,45,6,0,13
80,27,5.56,0,13
82,9,5.12,0,13
84,351,4.68,0,13
86,333,4.24,0,13
88,315,3.8,0,13
90,315,4.24,0,13
92,315,4.68,0,13
94,315,5.12,0,13
96,315,5.56,0,13
98,315,6,0,13
100,315,6,0,13
102,315,6,0,13
104,315,6,0,13
106,315,6,0,13
108,315,6,0,13
110,315,6,0,13
112,315,6,0,13
114,315,6,0,13
116,315,6,0,13
118,315,6,0,13
120,315,6,0,13
122,315,6,0,13
124,315,6,0,13
126,315,6,0,13
128,315,6,0,13
130,333,5.52,0,13
132,351,5.04,0,13
134,9,4.56,0,13
136,27,4.08,0,13
138,45,3.6,0,13
140,45,4.08,0,13
142,45,4.56,0,13
144,45,5.04,0,13
146,45,5.52,0,13
148,45,6,0,13
150,45,6,0,13
152,45,6,0,13
154,45,6,0,13
156,45,6,0,13
158,45,6,0,13
160,45,6,0,13
162,45,6,0,13
164,45,6,0,13
166,45,6,0,13
168,45,6,0,13
170,45,6,0,13
172,45,6,0,13
174,45,6,0,13
