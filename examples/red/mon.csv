time,heading,speed,wind_direction,wind_speed
0,315,6,0,11
2,315,6,0,11
4,315,6,0,11
6,315,6,0,11
8,315,6,0,11
10,315,6,0,11
12,315,6,0,11
14,315,6,0,11
16,315,6,0,11
18,315,6,0,11
20,315,6,0,11
22,315,6,0,11
24,315,6,0,11
26,315,6,0,11
28,315,6,0,11
30,315,6,0,11
32,333,5.4,0,11
34,351,4.8,0,11
36,9,4.2,0,11
38,27,3.6,0,11
40,45,3,0,11
42,45,3.6,0,11
44,45,4.2,0,11
46,45,4.8,0,11
48,45,5.4,0,11
50,45,6,0,11
52,45,6,0,11
54,45,6,0,11
56,45,6,0,11
58,45,6,0,11
60,45,6,0,11
62,45,6,0,11
64,45,6,0,11
66,45,6,0,11
68,45,6,0,11
70,45,6,0,11
72,45,6,0,11
74,45,6,0,11
76,45,6,0,11
78,45,6,0,11
80,45,6,0,11
82,30,5.42,0,11
84,15,4.83,0,11
86,0,4.25,0,11
88,345,3.67,0,11
90,330,3.08,0,11
92,315,2.5,0,11
94,315,3.2,0,11
96,315,3.9,0,11
98,315,4.6,0,11
100,315,5.3,0,11
102,315,6,0,11
104,315,6,0,11
106,315,6,0,11
108,315,6,0,11
110,315,6,0,11
112,315,6,0,11
114,315,6,0,11
116,315,6,0,11
118,315,6,0,11
120,315,6,0,11
122,315,6,0,11
124,315,6,0,11
126,315,6,0,11
128,315,6,0,11
130,315,6,0,11
132,315,6,0,11
134,330,5.33,0,11
136,345,4.67,0,11
138,0,4,0,11
140,15,3.33,0,11
142,30,2.67,0,11
144,45,2,0,11
146,45,2.8,0,11
148,45,3.6,0,11
150,45,4.4,0,11
152,45,5.2,0,11
154,45,6,0,11
156,45,6,0,11
158,45,6,0,11
160,45,6,0,11
162,45,6,0,11
164,45,6,0,11
166,45,6,0,11
168,45,6,0,11
170,45,6,0,11
172,45,6,0,11
174,45,6,0,11
176,45,6,0,11
178,45,6,0,11
180,45,6,0,11
182,45,6,0,11
184,45,6,0,11
186,31.7,5.5,0,11
188,18.3,5,0,11
190,5,4.5,0,11
192,18.3,4.33,0,11
194,31.7,4.17,0,11
196,45,4,0,11
198,45,4.4,0,11
200,45,4.8,0,11
202,45,5.2,0,11
204,45,5.6,0,11
206,45,6,0,11
208,45,6,0,11
210,45,6,0,11
212,45,6,0,11
214,45,6,0,11
216,45,6,0,11
218,45,6,0,11
220,45,6,0,11
222,45,6,0,11
224,45,6,0,11
226,45,6,0,11
228,45,6,0,11
230,45,6,0,11
232,45,6,0,11
