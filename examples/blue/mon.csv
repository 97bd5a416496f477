time,heading,speed,wind_direction,wind_speed
0,315,6,0,12
2,315,6,0,12
4,315,6,0,12
6,315,6,0,12
8,315,6,0,12
10,315,6,0,12
12,315,6,0,12
14,315,6,0,12
16,315,6,0,12
18,315,6,0,12
20,315,6,0,12
22,315,6,0,12
24,315,6,0,12
26,315,6,0,12
28,315,6,0,12
30,315,6,0,12
32,337.5,5.5,0,12
34,0,5,0,12
36,22.5,4.5,0,12
38,45,4,0,12
40,45,4.4,0,12
42,45,4.8,0,12
44,45,5.2,0,12
46,45,5.6,0,12
48,45,6,0,12
50,45,6,0,12
52,45,6,0,12
54,45,6,0,12
56,45,6,0,12
58,45,6,0,12
60,45,6,0,12
62,45,6,0,12
64,45,6,0,12
66,45,6,0,12
68,45,6,0,12
70,45,6,0,12
72,45,6,0,12
74,45,6,0,12
76,45,6,0,12
78,45,6,0,12
80,22.5,5.38,0,12
82,0,4.75,0,12
84,337.5,4.12,0,12
86,315,3.5,0,12
88,315,4,0,12
90,315,4.5,0,12
92,315,5,0,12
94,315,5.5,0,12
96,315,6,0,12
98,315,6,0,12
100,315,6,0,12
102,315,6,0,12
104,315,6,0,12
106,315,6,0,12
108,315,6,0,12
110,315,6,0,12
112,315,6,0,12
114,315,6,0,12
116,315,6,0,12
118,315,6,0,12
120,315,6,0,12
122,315,6,0,12
124,315,6,0,12
126,315,6,0,12
128,327.9,5.36,0,12
130,340.7,4.71,0,12
132,353.6,4.07,0,12
134,6.4,3.43,0,12
136,19.3,2.79,0,12
138,32.1,2.14,0,12
140,45,1.5,0,12
142,45,2.4,0,12
144,45,3.3,0,12
146,45,4.2,0,12
148,45,5.1,0,12
150,45,6,0,12
152,45,6,0,12
154,45,6,0,12
156,45,6,0,12
158,45,6,0,12
160,45,6,0,12
162,45,6,0,12
164,45,6,0,12
166,45,6,0,12
168,45,6,0,12
170,45,6,0,12
172,45,6,0,12
174,45,6,0,12
176,45,6,0,12
