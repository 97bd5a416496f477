time,heading,speed,wind_direction,wind_speed
2027-01-07T13:00:00+13:00,336.9,7.18,19,12.1
2027-01-07T13:00:01+13:00,339.7,7.17,24,12.2
2027-01-07T13:00:02+13:00,340.0,7.09,18,11.6
2027-01-07T13:00:03+13:00,337.7,7.10,21,11.6
2027-01-07T13:00:04+13:00,337.6,7.07,20,11.4
2027-01-07T13:00:05+13:00,335.0,7.20,15,12.0
2027-01-07T13:00:06+13:00,337.3,7.16,23,11.7
2027-01-07T13:00:07+13:00,337.2,7.12,18,12.0
2027-01-07T13:00:08+13:00,335.6,6.97,23,10.8
2027-01-07T13:00:09+13:00,337.4,6.97,21,11.3
2027-01-07T13:00:10+13:00,336.6,7.02,18,11.5
2027-01-07T13:00:11+13:00,339.0,7.16,19,11.2
2027-01-07T13:00:12+13:00,338.9,7.07,19,11.3
2027-01-07T13:00:13+13:00,342.3,6.95,10,11.2
2027-01-07T13:00:14+13:00,341.7,7.06,20,11.6
2027-01-07T13:00:15+13:00,342.7,7.11,16,12.0
2027-01-07T13:00:16+13:00,339.1,7.08,17,10.9
2027-01-07T13:00:17+13:00,338.1,7.02,15,11.3
2027-01-07T13:00:18+13:00,339.3,7.04,18,11.2
2027-01-07T13:00:19+13:00,340.7,7.06,17,11.3
2027-01-07T13:00:20+13:00,339.6,6.98,16,10.8
2027-01-07T13:00:21+13:00,337.5,6.88,18,11.6
2027-01-07T13:00:22+13:00,334.9,7.08,15,11.5
2027-01-07T13:00:23+13:00,333.5,7.02,13,11.1
2027-01-07T13:00:24+13:00,333.6,6.99,18,11.7
2027-01-07T13:00:25+13:00,334.1,7.09,18,11.1
2027-01-07T13:00:26+13:00,334.9,7.12,19,11.1
2027-01-07T13:00:27+13:00,334.7,7.02,19,10.9
2027-01-07T13:00:28+13:00,335.0,6.94,18,11.2
2027-01-07T13:00:29+13:00,334.5,6.98,16,11.8
2027-01-07T13:00:30+13:00,334.1,7.02,23,11.7
2027-01-07T13:00:31+13:00,333.5,7.11,20,11.3
2027-01-07T13:00:32+13:00,334.7,6.96,18,11.4
2027-01-07T13:00:33+13:00,335.2,7.00,19,11.1
2027-01-07T13:00:34+13:00,338.6,6.96,22,10.9
2027-01-07T13:00:35+13:00,338.7,7.07,19,10.8
2027-01-07T13:00:36+13:00,335.4,6.98,19,11.9
2027-01-07T13:00:37+13:00,334.3,7.06,14,11.2
2027-01-07T13:00:38+13:00,338.6,6.97,19,11.5
2027-01-07T13:00:39+13:00,339.2,7.04,17,11.7
2027-01-07T13:00:40+13:00,338.5,6.99,19,11.5
2027-01-07T13:00:41+13:00,346.0,6.70,24,11.7
2027-01-07T13:00:42+13:00,357.1,6.09,26,11.4
2027-01-07T13:00:43+13:00,18.5,5.39,36,11.4
2027-01-07T13:00:44+13:00,38.5,4.79,42,11.4
2027-01-07T13:00:45+13:00,53.3,4.63,37,11.6
2027-01-07T13:00:46+13:00,58.2,4.75,31,11.6
2027-01-07T13:00:47+13:00,56.5,5.00,31,11.6
2027-01-07T13:00:48+13:00,56.9,5.19,29,12.0
2027-01-07T13:00:49+13:00,57.0,5.17,22,11.0
2027-01-07T13:00:50+13:00,60.0,5.42,21,11.4
2027-01-07T13:00:51+13:00,62.3,5.53,25,11.6
2027-01-07T13:00:52+13:00,62.6,5.57,24,11.6
2027-01-07T13:00:53+13:00,62.2,5.72,20,11.5
2027-01-07T13:00:54+13:00,61.9,5.93,16,11.2
2027-01-07T13:00:55+13:00,61.1,6.10,20,11.2
2027-01-07T13:00:56+13:00,60.4,6.15,22,11.7
2027-01-07T13:00:57+13:00,62.7,6.13,19,11.1
2027-01-07T13:00:58+13:00,61.3,6.25,21,11.3
2027-01-07T13:00:59+13:00,63.7,6.27,17,11.7
2027-01-07T13:01:00+13:00,63.0,6.46,20,11.8
2027-01-07T13:01:01+13:00,60.7,6.53,16,11.7
2027-01-07T13:01:02+13:00,60.7,6.49,18,11.4
2027-01-07T13:01:03+13:00,61.5,6.63,25,12.2
2027-01-07T13:01:04+13:00,59.5,6.59,21,11.1
2027-01-07T13:01:05+13:00,59.9,6.55,18,10.7
2027-01-07T13:01:06+13:00,58.7,6.76,15,10.8
2027-01-07T13:01:07+13:00,58.5,6.73,20,11.9
2027-01-07T13:01:08+13:00,59.4,6.85,18,11.5
2027-01-07T13:01:09+13:00,62.7,6.80,18,11.5
2027-01-07T13:01:10+13:00,63.8,6.75,15,11.3
2027-01-07T13:01:11+13:00,64.9,6.75,17,11.3
2027-01-07T13:01:12+13:00,65.0,6.89,19,11.4
2027-01-07T13:01:13+13:00,63.5,6.70,18,11.9
2027-01-07T13:01:14+13:00,61.2,6.95,22,11.2
2027-01-07T13:01:15+13:00,59.9,6.85,17,10.8
2027-01-07T13:01:16+13:00,59.7,6.78,20,11.8
2027-01-07T13:01:17+13:00,61.0,6.85,15,11.6
2027-01-07T13:01:18+13:00,58.6,6.82,16,11.3
2027-01-07T13:01:19+13:00,58.5,6.80,17,10.9
2027-01-07T13:01:20+13:00,58.0,6.88,16,11.3
2027-01-07T13:01:21+13:00,58.0,6.97,14,11.1
2027-01-07T13:01:22+13:00,59.6,6.95,18,11.5
2027-01-07T13:01:23+13:00,61.1,6.97,14,11.5
2027-01-07T13:01:24+13:00,60.5,6.91,16,11.2
2027-01-07T13:01:25+13:00,58.6,6.98,17,11.0
2027-01-07T13:01:26+13:00,59.2,6.91,14,10.7
2027-01-07T13:01:27+13:00,57.3,6.87,18,10.3
2027-01-07T13:01:28+13:00,59.8,6.92,14,10.2
2027-01-07T13:01:29+13:00,60.2,6.99,17,10.6
2027-01-07T13:01:30+13:00,56.2,6.83,15,10.3
2027-01-07T13:01:31+13:00,56.8,6.91,14,10.4
2027-01-07T13:01:32+13:00,52.7,7.00,12,10.1
2027-01-07T13:01:33+13:00,55.1,6.82,13,9.8
2027-01-07T13:01:34+13:00,57.4,6.79,14,9.5
2027-01-07T13:01:35+13:00,59.4,6.86,16,10.2
2027-01-07T13:01:36+13:00,57.4,6.87,13,10.1
2027-01-07T13:01:37+13:00,57.8,6.95,14,9.4
2027-01-07T13:01:38+13:00,54.8,6.77,15,9.8
2027-01-07T13:01:39+13:00,53.4,6.80,14,10.0
2027-01-07T13:01:40+13:00,54.7,6.78,15,10.2
2027-01-07T13:01:41+13:00,55.0,6.79,13,9.8
2027-01-07T13:01:42+13:00,59.0,6.80,13,10.1
2027-01-07T13:01:43+13:00,56.6,6.72,13,10.1
2027-01-07T13:01:44+13:00,55.2,6.68,15,9.8
2027-01-07T13:01:45+13:00,54.8,6.66,12,10.2
2027-01-07T13:01:46+13:00,54.0,6.74,13,9.8
2027-01-07T13:01:47+13:00,57.0,6.78,14,9.7
2027-01-07T13:01:48+13:00,59.3,6.59,14,9.8
2027-01-07T13:01:49+13:00,58.7,6.73,11,10.6
2027-01-07T13:01:50+13:00,56.3,6.83,15,10.0
2027-01-07T13:01:51+13:00,55.7,6.66,15,9.8
2027-01-07T13:01:52+13:00,55.1,6.65,13,10.2
2027-01-07T13:01:53+13:00,55.5,6.66,11,9.9
2027-01-07T13:01:54+13:00,54.5,6.75,12,9.8
2027-01-07T13:01:55+13:00,53.6,6.62,15,9.9
2027-01-07T13:01:56+13:00,53.6,6.79,16,10.2
2027-01-07T13:01:57+13:00,52.7,6.71,18,10.3
2027-01-07T13:01:58+13:00,53.9,6.80,14,10.1
2027-01-07T13:01:59+13:00,54.3,6.76,10,10.7
2027-01-07T13:02:00+13:00,50.7,6.50,12,10.4
2027-01-07T13:02:01+13:00,49.2,6.20,11,10.9
2027-01-07T13:02:02+13:00,40.3,5.72,4,10.1
2027-01-07T13:02:03+13:00,26.7,5.11,2,10.2
2027-01-07T13:02:04+13:00,14.8,4.48,359,10.0
2027-01-07T13:02:05+13:00,2.4,4.14,3,10.2
2027-01-07T13:02:06+13:00,352.1,3.60,0,10.2
2027-01-07T13:02:07+13:00,345.0,3.59,2,10.1
2027-01-07T13:02:08+13:00,342.7,3.53,0,9.4
2027-01-07T13:02:09+13:00,339.5,3.82,10,9.8
2027-01-07T13:02:10+13:00,339.1,4.08,9,10.4
2027-01-07T13:02:11+13:00,337.7,4.24,9,9.8
2027-01-07T13:02:12+13:00,338.8,4.57,13,10.3
2027-01-07T13:02:13+13:00,340.2,4.72,16,9.9
2027-01-07T13:02:14+13:00,339.1,4.67,23,10.0
2027-01-07T13:02:15+13:00,336.7,5.08,15,10.0
2027-01-07T13:02:16+13:00,334.2,5.23,21,9.9
2027-01-07T13:02:17+13:00,333.9,5.29,19,10.7
2027-01-07T13:02:18+13:00,335.4,5.44,17,10.1
2027-01-07T13:02:19+13:00,338.2,5.53,18,10.4
2027-01-07T13:02:20+13:00,339.3,5.67,19,10.6
2027-01-07T13:02:21+13:00,337.0,5.77,20,10.8
2027-01-07T13:02:22+13:00,336.7,5.77,17,10.7
2027-01-07T13:02:23+13:00,333.0,5.91,15,10.3
2027-01-07T13:02:24+13:00,332.3,5.88,19,10.2
2027-01-07T13:02:25+13:00,334.1,5.97,14,10.4
2027-01-07T13:02:26+13:00,333.7,5.92,14,10.2
2027-01-07T13:02:27+13:00,333.8,6.10,17,10.4
2027-01-07T13:02:28+13:00,330.2,6.30,18,10.0
2027-01-07T13:02:29+13:00,328.4,6.24,14,10.6
2027-01-07T13:02:30+13:00,331.0,6.39,13,10.6
2027-01-07T13:02:31+13:00,333.6,6.33,18,10.1
2027-01-07T13:02:32+13:00,333.7,6.45,22,10.1
2027-01-07T13:02:33+13:00,333.5,6.47,16,11.3
2027-01-07T13:02:34+13:00,333.2,6.49,12,10.4
2027-01-07T13:02:35+13:00,332.8,6.49,15,11.1
2027-01-07T13:02:36+13:00,332.4,6.53,16,10.4
2027-01-07T13:02:37+13:00,335.9,6.67,21,11.6
2027-01-07T13:02:38+13:00,336.9,6.60,17,10.4
2027-01-07T13:02:39+13:00,337.7,6.59,20,10.8
2027-01-07T13:02:40+13:00,333.2,6.76,17,11.1
2027-01-07T13:02:41+13:00,330.9,6.78,19,11.0
2027-01-07T13:02:42+13:00,334.5,6.67,16,11.4
2027-01-07T13:02:43+13:00,334.7,6.71,16,11.3
2027-01-07T13:02:44+13:00,335.1,6.73,16,10.8
2027-01-07T13:02:45+13:00,334.1,6.63,20,10.5
2027-01-07T13:02:46+13:00,336.2,6.78,21,10.7
2027-01-07T13:02:47+13:00,336.6,6.72,26,10.7
2027-01-07T13:02:48+13:00,336.2,6.67,22,10.1
2027-01-07T13:02:49+13:00,337.6,6.83,20,10.6
2027-01-07T13:02:50+13:00,337.6,6.83,26,10.3
2027-01-07T13:02:51+13:00,338.9,6.94,21,10.4
2027-01-07T13:02:52+13:00,336.8,6.84,19,11.0
2027-01-07T13:02:53+13:00,332.7,6.73,22,10.2
2027-01-07T13:02:54+13:00,333.0,6.79,21,9.9
2027-01-07T13:02:55+13:00,332.3,6.90,19,10.6
2027-01-07T13:02:56+13:00,330.9,6.83,18,10.1
2027-01-07T13:02:57+13:00,332.3,6.82,15,10.1
2027-01-07T13:02:58+13:00,333.5,6.85,17,10.4
2027-01-07T13:02:59+13:00,333.7,6.81,13,10.4
2027-01-07T13:03:00+13:00,333.1,6.68,20,10.4
2027-01-07T13:03:01+13:00,334.0,6.75,12,10.6
2027-01-07T13:03:02+13:00,335.7,6.72,18,10.7
2027-01-07T13:03:03+13:00,337.2,6.77,17,11.0
2027-01-07T13:03:04+13:00,335.3,6.74,15,10.7
2027-01-07T13:03:05+13:00,336.8,6.86,18,9.7
2027-01-07T13:03:06+13:00,333.9,6.83,21,10.3
2027-01-07T13:03:07+13:00,330.8,6.76,18,11.1
2027-01-07T13:03:08+13:00,336.2,6.86,15,10.8
2027-01-07T13:03:09+13:00,335.3,6.87,17,10.9
2027-01-07T13:03:10+13:00,336.8,6.84,18,11.6
2027-01-07T13:03:11+13:00,336.4,6.82,21,10.4
2027-01-07T13:03:12+13:00,336.5,6.89,19,11.0
2027-01-07T13:03:13+13:00,337.0,7.00,22,11.1
2027-01-07T13:03:14+13:00,338.4,6.93,25,11.2
2027-01-07T13:03:15+13:00,339.1,6.87,19,11.5
2027-01-07T13:03:16+13:00,340.3,7.01,20,11.5
2027-01-07T13:03:17+13:00,339.3,6.90,21,11.3
2027-01-07T13:03:18+13:00,338.8,7.03,18,11.6
2027-01-07T13:03:19+13:00,336.3,6.94,21,10.7
2027-01-07T13:03:20+13:00,335.2,7.09,18,11.1
2027-01-07T13:03:21+13:00,335.0,7.13,18,11.0
2027-01-07T13:03:22+13:00,337.1,6.83,22,11.1
2027-01-07T13:03:23+13:00,339.3,6.74,20,10.9
2027-01-07T13:03:24+13:00,346.7,6.37,26,10.3
2027-01-07T13:03:25+13:00,0.1,5.63,35,10.9
2027-01-07T13:03:26+13:00,18.3,5.08,35,10.6
2027-01-07T13:03:27+13:00,34.5,4.64,35,10.8
2027-01-07T13:03:28+13:00,48.9,4.38,40,11.3
2027-01-07T13:03:29+13:00,57.6,4.32,38,11.2
2027-01-07T13:03:30+13:00,61.0,4.56,26,11.1
2027-01-07T13:03:31+13:00,60.2,4.75,27,11.4
2027-01-07T13:03:32+13:00,61.3,4.89,23,11.3
2027-01-07T13:03:33+13:00,60.8,5.05,24,11.4
2027-01-07T13:03:34+13:00,63.3,5.10,26,11.4
2027-01-07T13:03:35+13:00,61.0,5.44,21,11.5
2027-01-07T13:03:36+13:00,61.9,5.61,19,11.7
2027-01-07T13:03:37+13:00,60.7,5.57,23,10.9
2027-01-07T13:03:38+13:00,59.2,5.77,23,11.4
2027-01-07T13:03:39+13:00,57.1,5.85,24,10.9
2027-01-07T13:03:40+13:00,57.5,5.91,23,11.2
2027-01-07T13:03:41+13:00,61.1,5.97,22,11.4
2027-01-07T13:03:42+13:00,60.6,6.11,24,11.9
2027-01-07T13:03:43+13:00,61.2,6.21,22,11.2
2027-01-07T13:03:44+13:00,57.5,6.25,19,11.6
2027-01-07T13:03:45+13:00,58.0,6.37,17,11.8
2027-01-07T13:03:46+13:00,60.2,6.35,20,11.5
2027-01-07T13:03:47+13:00,61.8,6.55,20,11.4
2027-01-07T13:03:48+13:00,63.3,6.56,16,11.7
2027-01-07T13:03:49+13:00,62.0,6.58,18,12.0
2027-01-07T13:03:50+13:00,60.1,6.52,16,11.3
2027-01-07T13:03:51+13:00,58.4,6.68,18,11.4
2027-01-07T13:03:52+13:00,58.9,6.65,18,12.0
2027-01-07T13:03:53+13:00,57.8,6.93,21,12.1
2027-01-07T13:03:54+13:00,60.3,6.74,22,11.9
2027-01-07T13:03:55+13:00,63.2,6.69,24,12.0
2027-01-07T13:03:56+13:00,61.1,6.89,22,12.4
2027-01-07T13:03:57+13:00,64.9,6.91,22,12.3
2027-01-07T13:03:58+13:00,64.7,6.80,20,12.0
2027-01-07T13:03:59+13:00,65.2,6.91,24,12.1
2027-01-07T13:04:00+13:00,66.0,6.84,19,12.1
2027-01-07T13:04:01+13:00,64.6,7.05,21,12.2
2027-01-07T13:04:02+13:00,61.9,6.87,24,11.9
2027-01-07T13:04:03+13:00,62.1,7.00,18,11.9
2027-01-07T13:04:04+13:00,62.8,7.02,19,12.1
2027-01-07T13:04:05+13:00,63.8,7.07,26,12.2
2027-01-07T13:04:06+13:00,65.0,6.97,22,12.1
2027-01-07T13:04:07+13:00,64.2,6.95,26,12.4
2027-01-07T13:04:08+13:00,61.4,7.05,22,12.4
2027-01-07T13:04:09+13:00,60.7,7.03,24,11.6
2027-01-07T13:04:10+13:00,61.6,7.15,22,11.5
2027-01-07T13:04:11+13:00,60.4,7.19,21,11.3
2027-01-07T13:04:12+13:00,62.8,6.99,18,11.8
2027-01-07T13:04:13+13:00,66.9,7.08,19,11.8
2027-01-07T13:04:14+13:00,68.1,7.13,21,11.7
2027-01-07T13:04:15+13:00,66.8,7.02,20,11.7
2027-01-07T13:04:16+13:00,62.8,7.10,19,12.0
2027-01-07T13:04:17+13:00,64.2,7.03,21,11.6
2027-01-07T13:04:18+13:00,68.5,6.97,21,11.6
2027-01-07T13:04:19+13:00,69.1,7.03,20,12.4
2027-01-07T13:04:20+13:00,67.5,7.16,27,12.3
2027-01-07T13:04:21+13:00,64.0,6.99,22,12.1
2027-01-07T13:04:22+13:00,63.5,7.03,23,12.2
2027-01-07T13:04:23+13:00,62.6,7.07,21,12.2
2027-01-07T13:04:24+13:00,60.8,7.14,20,12.1
2027-01-07T13:04:25+13:00,61.9,7.11,17,12.2
2027-01-07T13:04:26+13:00,62.0,7.12,18,12.2
2027-01-07T13:04:27+13:00,58.5,7.14,23,13.1
2027-01-07T13:04:28+13:00,60.3,7.24,21,12.6
2027-01-07T13:04:29+13:00,60.8,7.02,21,12.4
2027-01-07T13:04:30+13:00,61.7,7.08,20,11.9
2027-01-07T13:04:31+13:00,65.2,7.10,25,12.8
2027-01-07T13:04:32+13:00,66.0,7.12,21,12.4
2027-01-07T13:04:33+13:00,66.4,7.20,23,12.6
2027-01-07T13:04:34+13:00,62.4,7.10,21,12.4
2027-01-07T13:04:35+13:00,63.0,7.18,20,12.5
2027-01-07T13:04:36+13:00,62.0,7.18,24,12.8
2027-01-07T13:04:37+13:00,64.0,7.25,25,12.8
2027-01-07T13:04:38+13:00,62.3,7.19,21,12.5
2027-01-07T13:04:39+13:00,62.3,7.22,25,11.9
2027-01-07T13:04:40+13:00,62.1,7.18,21,12.1
2027-01-07T13:04:41+13:00,58.7,7.32,19,11.9
2027-01-07T13:04:42+13:00,55.3,7.02,15,12.0
2027-01-07T13:04:43+13:00,41.6,6.29,10,11.8
2027-01-07T13:04:44+13:00,26.0,5.62,3,12.1
2027-01-07T13:04:45+13:00,23.3,5.17,9,12.6
2027-01-07T13:04:46+13:00,22.2,4.83,13,11.5
2027-01-07T13:04:47+13:00,31.5,4.26,21,11.7
2027-01-07T13:04:48+13:00,45.5,4.02,31,11.8
2027-01-07T13:04:49+13:00,55.9,4.20,28,12.1
2027-01-07T13:04:50+13:00,59.8,4.49,29,11.8
2027-01-07T13:04:51+13:00,60.2,4.67,23,12.1
2027-01-07T13:04:52+13:00,59.6,4.95,25,11.9
2027-01-07T13:04:53+13:00,56.5,5.14,26,12.5
2027-01-07T13:04:54+13:00,57.2,5.18,22,12.0
2027-01-07T13:04:55+13:00,59.7,5.54,23,12.4
2027-01-07T13:04:56+13:00,60.4,5.47,19,12.2
2027-01-07T13:04:57+13:00,59.3,5.76,21,12.0
2027-01-07T13:04:58+13:00,59.0,5.90,19,11.7
2027-01-07T13:04:59+13:00,57.1,5.92,19,12.4
2027-01-07T13:05:00+13:00,57.2,6.14,12,12.4
2027-01-07T13:05:01+13:00,60.8,6.05,21,12.6
2027-01-07T13:05:02+13:00,63.2,6.16,21,12.2
2027-01-07T13:05:03+13:00,62.0,6.25,19,12.2
2027-01-07T13:05:04+13:00,61.6,6.44,18,12.1
2027-01-07T13:05:05+13:00,62.9,6.42,21,11.7
2027-01-07T13:05:06+13:00,62.9,6.41,22,12.5
2027-01-07T13:05:07+13:00,60.9,6.52,18,11.7
2027-01-07T13:05:08+13:00,59.8,6.54,19,11.7
2027-01-07T13:05:09+13:00,62.3,6.56,19,11.9
2027-01-07T13:05:10+13:00,61.4,6.69,24,11.8
2027-01-07T13:05:11+13:00,58.3,6.79,22,12.5
2027-01-07T13:05:12+13:00,60.0,6.83,23,11.9
2027-01-07T13:05:13+13:00,57.2,6.87,18,11.6
2027-01-07T13:05:14+13:00,60.3,6.78,25,12.1
2027-01-07T13:05:15+13:00,62.4,6.81,15,11.6
2027-01-07T13:05:16+13:00,62.5,6.74,16,11.5
2027-01-07T13:05:17+13:00,64.7,6.88,21,11.8
2027-01-07T13:05:18+13:00,62.9,6.95,19,11.9
2027-01-07T13:05:19+13:00,64.4,6.86,21,12.5
2027-01-07T13:05:20+13:00,65.8,6.98,18,12.0
2027-01-07T13:05:21+13:00,65.7,6.98,17,12.5
2027-01-07T13:05:22+13:00,65.4,7.09,18,12.6
2027-01-07T13:05:23+13:00,63.6,6.91,20,12.2
2027-01-07T13:05:24+13:00,63.3,7.02,22,11.6
2027-01-07T13:05:25+13:00,60.5,6.98,21,11.7
2027-01-07T13:05:26+13:00,62.2,7.07,21,12.1
2027-01-07T13:05:27+13:00,64.4,6.91,23,12.6
2027-01-07T13:05:28+13:00,67.8,7.15,27,11.7
2027-01-07T13:05:29+13:00,67.1,7.11,19,12.3
2027-01-07T13:05:30+13:00,70.1,7.12,24,12.8
2027-01-07T13:05:31+13:00,66.5,7.11,23,12.5
2027-01-07T13:05:32+13:00,66.9,7.08,28,12.0
2027-01-07T13:05:33+13:00,69.5,7.11,24,11.3
2027-01-07T13:05:34+13:00,70.3,7.01,24,12.1
2027-01-07T13:05:35+13:00,70.9,7.22,24,12.5
2027-01-07T13:05:36+13:00,68.8,7.16,24,11.9
2027-01-07T13:05:37+13:00,63.5,7.23,19,11.3
2027-01-07T13:05:38+13:00,61.9,7.08,19,11.7
2027-01-07T13:05:39+13:00,64.0,7.05,22,11.6
2027-01-07T13:05:40+13:00,65.0,7.11,24,12.4
2027-01-07T13:05:41+13:00,63.4,7.08,17,11.9
2027-01-07T13:05:42+13:00,63.7,7.06,20,11.4
2027-01-07T13:05:43+13:00,65.2,7.20,20,11.4
2027-01-07T13:05:44+13:00,63.7,7.24,20,11.0
2027-01-07T13:05:45+13:00,62.9,7.16,20,11.3
2027-01-07T13:05:46+13:00,63.5,7.22,24,11.6
2027-01-07T13:05:47+13:00,62.8,7.10,19,11.3
2027-01-07T13:05:48+13:00,63.9,7.09,24,11.3
2027-01-07T13:05:49+13:00,62.8,7.04,20,11.8
2027-01-07T13:05:50+13:00,63.6,7.04,19,11.3
2027-01-07T13:05:51+13:00,62.2,7.01,17,11.8
2027-01-07T13:05:52+13:00,64.2,7.09,21,12.8
2027-01-07T13:05:53+13:00,65.9,7.08,22,12.0
2027-01-07T13:05:54+13:00,68.6,7.03,25,12.2
2027-01-07T13:05:55+13:00,67.9,7.12,27,12.5
2027-01-07T13:05:56+13:00,64.5,7.15,18,12.6
2027-01-07T13:05:57+13:00,64.5,7.09,25,12.9
2027-01-07T13:05:58+13:00,65.4,7.08,22,12.7
2027-01-07T13:05:59+13:00,66.6,7.19,24,13.1
2027-01-07T13:06:00+13:00,66.3,7.10,21,12.6
2027-01-07T13:06:01+13:00,66.4,7.09,24,13.4
2027-01-07T13:06:02+13:00,56.7,6.77,19,12.8
2027-01-07T13:06:03+13:00,40.2,6.32,14,12.3
2027-01-07T13:06:04+13:00,22.7,5.45,8,12.3
2027-01-07T13:06:05+13:00,6.2,4.79,2,13.4
2027-01-07T13:06:06+13:00,351.8,4.60,1,12.9
2027-01-07T13:06:07+13:00,342.3,4.87,6,13.1
2027-01-07T13:06:08+13:00,343.7,5.18,9,12.8
2027-01-07T13:06:09+13:00,340.8,5.37,17,13.6
2027-01-07T13:06:10+13:00,341.3,5.50,20,13.3
2027-01-07T13:06:11+13:00,340.9,5.58,20,13.4
2027-01-07T13:06:12+13:00,340.0,5.81,20,13.0
2027-01-07T13:06:13+13:00,340.8,5.89,18,13.3
2027-01-07T13:06:14+13:00,339.8,5.98,26,13.2
2027-01-07T13:06:15+13:00,341.5,6.16,26,13.0
2027-01-07T13:06:16+13:00,347.8,5.89,28,13.7
2027-01-07T13:06:17+13:00,2.4,5.25,36,13.2
2027-01-07T13:06:18+13:00,24.6,4.73,44,13.2
2027-01-07T13:06:19+13:00,45.3,4.13,45,13.7
2027-01-07T13:06:20+13:00,57.0,4.16,44,14.0
2027-01-07T13:06:21+13:00,59.5,4.35,38,13.3
2027-01-07T13:06:22+13:00,58.8,4.73,32,13.0
2027-01-07T13:06:23+13:00,60.0,4.84,31,13.5
2027-01-07T13:06:24+13:00,61.1,5.02,27,13.1
2027-01-07T13:06:25+13:00,64.1,5.26,29,13.1
2027-01-07T13:06:26+13:00,63.4,5.47,21,13.7
2027-01-07T13:06:27+13:00,61.2,5.63,24,13.1
2027-01-07T13:06:28+13:00,58.9,5.77,25,13.4
2027-01-07T13:06:29+13:00,60.0,6.01,21,13.5
2027-01-07T13:06:30+13:00,61.0,6.05,21,13.6
2027-01-07T13:06:31+13:00,63.1,6.18,18,14.2
2027-01-07T13:06:32+13:00,62.7,6.18,25,13.8
2027-01-07T13:06:33+13:00,60.2,6.19,18,13.1
2027-01-07T13:06:34+13:00,59.8,6.38,22,13.4
2027-01-07T13:06:35+13:00,61.6,6.40,19,12.6
2027-01-07T13:06:36+13:00,62.9,6.54,23,12.6
2027-01-07T13:06:37+13:00,62.7,6.59,20,12.8
2027-01-07T13:06:38+13:00,61.3,6.74,18,12.6
2027-01-07T13:06:39+13:00,61.4,6.76,21,12.8
2027-01-07T13:06:40+13:00,60.4,6.86,18,12.8
2027-01-07T13:06:41+13:00,62.8,6.85,20,13.6
2027-01-07T13:06:42+13:00,62.0,6.97,19,13.9
2027-01-07T13:06:43+13:00,63.7,6.78,21,13.5
2027-01-07T13:06:44+13:00,67.2,7.07,24,13.1
2027-01-07T13:06:45+13:00,66.2,6.93,21,13.1
2027-01-07T13:06:46+13:00,63.7,7.06,23,13.0
2027-01-07T13:06:47+13:00,65.9,7.00,25,13.1
2027-01-07T13:06:48+13:00,69.8,7.08,23,12.3
2027-01-07T13:06:49+13:00,71.9,7.12,27,12.8
2027-01-07T13:06:50+13:00,71.0,7.15,22,13.0
2027-01-07T13:06:51+13:00,68.9,7.16,28,12.8
2027-01-07T13:06:52+13:00,66.0,7.14,24,12.2
2027-01-07T13:06:53+13:00,64.0,7.09,21,12.5
2027-01-07T13:06:54+13:00,64.6,7.21,19,12.0
2027-01-07T13:06:55+13:00,62.9,7.06,19,12.6
2027-01-07T13:06:56+13:00,65.2,7.16,21,11.4
2027-01-07T13:06:57+13:00,63.9,7.14,12,11.0
2027-01-07T13:06:58+13:00,64.0,7.07,20,12.2
2027-01-07T13:06:59+13:00,63.4,7.10,21,11.2
2027-01-07T13:07:00+13:00,61.6,7.18,24,11.9
2027-01-07T13:07:01+13:00,63.8,7.17,21,12.3
2027-01-07T13:07:02+13:00,63.8,7.12,22,11.7
2027-01-07T13:07:03+13:00,62.2,7.17,24,11.8
2027-01-07T13:07:04+13:00,59.6,7.11,22,12.1
2027-01-07T13:07:05+13:00,60.1,7.14,23,11.9
2027-01-07T13:07:06+13:00,62.5,7.02,20,11.6
2027-01-07T13:07:07+13:00,62.7,7.03,17,12.5
2027-01-07T13:07:08+13:00,65.0,7.15,17,11.6
2027-01-07T13:07:09+13:00,65.3,7.10,16,11.7
2027-01-07T13:07:10+13:00,65.0,7.22,22,11.6
2027-01-07T13:07:11+13:00,63.4,7.07,20,11.2
2027-01-07T13:07:12+13:00,61.7,7.01,20,11.1
2027-01-07T13:07:13+13:00,63.9,7.06,23,11.7
2027-01-07T13:07:14+13:00,63.1,7.14,21,11.0
2027-01-07T13:07:15+13:00,64.3,7.13,23,11.8
2027-01-07T13:07:16+13:00,63.2,7.08,21,11.6
2027-01-07T13:07:17+13:00,62.8,7.08,22,11.2
2027-01-07T13:07:18+13:00,60.8,7.19,15,11.0
2027-01-07T13:07:19+13:00,58.0,7.15,22,11.5
2027-01-07T13:07:20+13:00,60.5,7.06,22,11.6
2027-01-07T13:07:21+13:00,61.9,7.19,19,11.4
2027-01-07T13:07:22+13:00,62.2,7.08,20,11.9
2027-01-07T13:07:23+13:00,61.5,7.08,16,11.5
2027-01-07T13:07:24+13:00,63.4,7.10,22,10.8
2027-01-07T13:07:25+13:00,72.1,7.11,28,11.7
2027-01-07T13:07:26+13:00,90.6,6.84,40,12.1
2027-01-07T13:07:27+13:00,115.4,6.72,42,11.9
2027-01-07T13:07:28+13:00,135.6,6.72,51,12.0
2027-01-07T13:07:29+13:00,151.1,6.74,43,11.5
2027-01-07T13:07:30+13:00,157.7,6.68,43,11.8
2027-01-07T13:07:31+13:00,162.1,6.91,37,12.1
2027-01-07T13:07:32+13:00,162.0,6.98,27,12.2
2027-01-07T13:07:33+13:00,164.7,6.96,24,11.6
2027-01-07T13:07:34+13:00,164.5,7.13,21,11.3
2027-01-07T13:07:35+13:00,162.1,7.37,17,11.6
2027-01-07T13:07:36+13:00,162.9,7.45,16,12.1
2027-01-07T13:07:37+13:00,163.8,7.62,18,11.7
2027-01-07T13:07:38+13:00,165.8,7.61,21,12.0
2027-01-07T13:07:39+13:00,165.8,7.61,22,11.1
2027-01-07T13:07:40+13:00,166.8,7.59,22,11.5
2027-01-07T13:07:41+13:00,166.6,7.70,22,11.9
2027-01-07T13:07:42+13:00,166.6,7.81,21,11.2
2027-01-07T13:07:43+13:00,166.6,7.91,25,11.9
2027-01-07T13:07:44+13:00,168.4,7.73,27,12.2
2027-01-07T13:07:45+13:00,169.8,7.99,22,11.7
2027-01-07T13:07:46+13:00,170.3,7.95,26,12.1
2027-01-07T13:07:47+13:00,168.4,7.91,24,11.3
2027-01-07T13:07:48+13:00,167.2,8.09,21,11.8
2027-01-07T13:07:49+13:00,165.9,8.07,22,11.2
2027-01-07T13:07:50+13:00,169.5,8.15,27,11.8
2027-01-07T13:07:51+13:00,170.4,8.14,28,10.9
2027-01-07T13:07:52+13:00,171.3,8.21,24,11.3
2027-01-07T13:07:53+13:00,170.2,8.21,21,11.0
2027-01-07T13:07:54+13:00,167.4,8.12,24,11.1
2027-01-07T13:07:55+13:00,164.5,8.23,21,11.0
2027-01-07T13:07:56+13:00,165.7,8.21,24,11.1
2027-01-07T13:07:57+13:00,165.3,8.25,25,11.4
2027-01-07T13:07:58+13:00,169.2,8.13,27,10.9
2027-01-07T13:07:59+13:00,172.8,8.25,25,11.2
2027-01-07T13:08:00+13:00,170.0,8.12,25,10.8
2027-01-07T13:08:01+13:00,168.2,8.16,25,11.6
2027-01-07T13:08:02+13:00,168.2,8.18,23,11.2
2027-01-07T13:08:03+13:00,169.9,8.15,26,11.2
2027-01-07T13:08:04+13:00,172.2,8.23,28,11.4
2027-01-07T13:08:05+13:00,173.1,8.30,28,11.7
2027-01-07T13:08:06+13:00,169.6,8.19,26,10.7
2027-01-07T13:08:07+13:00,170.1,8.42,23,11.6
2027-01-07T13:08:08+13:00,171.3,8.34,29,11.2
2027-01-07T13:08:09+13:00,172.0,8.17,25,11.9
2027-01-07T13:08:10+13:00,172.9,8.09,31,11.1
2027-01-07T13:08:11+13:00,174.8,8.37,25,11.3
2027-01-07T13:08:12+13:00,172.5,8.39,22,11.7
2027-01-07T13:08:13+13:00,171.9,8.36,28,11.4
2027-01-07T13:08:14+13:00,167.6,8.37,25,11.3
2027-01-07T13:08:15+13:00,163.5,8.39,29,11.8
2027-01-07T13:08:16+13:00,166.7,8.27,24,12.0
2027-01-07T13:08:17+13:00,167.7,8.41,22,11.9
2027-01-07T13:08:18+13:00,167.8,8.44,24,12.0
2027-01-07T13:08:19+13:00,167.9,8.32,27,12.0
2027-01-07T13:08:20+13:00,165.5,8.39,25,11.6
2027-01-07T13:08:21+13:00,166.2,8.37,25,12.2
2027-01-07T13:08:22+13:00,165.9,8.45,27,12.0
2027-01-07T13:08:23+13:00,167.7,8.52,23,11.7
2027-01-07T13:08:24+13:00,169.8,8.35,27,11.8
2027-01-07T13:08:25+13:00,168.8,8.37,24,11.8
2027-01-07T13:08:26+13:00,167.1,8.39,22,12.1
2027-01-07T13:08:27+13:00,163.1,8.48,26,11.4
2027-01-07T13:08:28+13:00,162.0,8.48,21,12.1
2027-01-07T13:08:29+13:00,164.2,8.48,24,11.9
2027-01-07T13:08:30+13:00,166.6,8.44,21,12.4
2027-01-07T13:08:31+13:00,168.8,8.40,23,12.1
2027-01-07T13:08:32+13:00,169.0,8.55,25,11.7
2027-01-07T13:08:33+13:00,168.3,8.44,24,12.1
2027-01-07T13:08:34+13:00,171.2,8.33,32,12.3
2027-01-07T13:08:35+13:00,179.6,7.96,31,12.6
2027-01-07T13:08:36+13:00,192.5,7.82,41,12.3
2027-01-07T13:08:37+13:00,206.5,7.44,40,11.8
2027-01-07T13:08:38+13:00,220.7,7.24,42,11.9
2027-01-07T13:08:39+13:00,230.1,6.77,39,12.2
2027-01-07T13:08:40+13:00,234.0,7.06,38,11.9
2027-01-07T13:08:41+13:00,236.7,7.12,33,11.6
2027-01-07T13:08:42+13:00,238.6,7.22,34,11.2
2027-01-07T13:08:43+13:00,238.5,7.37,28,12.1
2027-01-07T13:08:44+13:00,239.8,7.51,31,11.9
2027-01-07T13:08:45+13:00,237.5,7.52,26,11.8
2027-01-07T13:08:46+13:00,237.4,7.57,25,12.1
2027-01-07T13:08:47+13:00,238.8,7.60,24,11.7
2027-01-07T13:08:48+13:00,239.4,7.88,22,12.2
2027-01-07T13:08:49+13:00,242.1,7.74,18,11.9
2027-01-07T13:08:50+13:00,242.1,7.89,23,11.7
2027-01-07T13:08:51+13:00,241.4,7.83,25,11.8
2027-01-07T13:08:52+13:00,239.2,7.88,22,11.3
2027-01-07T13:08:53+13:00,241.8,7.95,24,11.1
2027-01-07T13:08:54+13:00,242.7,7.88,23,11.0
2027-01-07T13:08:55+13:00,241.6,8.02,27,11.8
2027-01-07T13:08:56+13:00,240.4,8.01,19,11.7
2027-01-07T13:08:57+13:00,241.4,8.00,23,11.5
2027-01-07T13:08:58+13:00,242.3,8.25,29,12.2
2027-01-07T13:08:59+13:00,239.2,8.12,20,11.3
2027-01-07T13:09:00+13:00,239.1,8.29,22,11.4
2027-01-07T13:09:01+13:00,241.3,8.20,22,12.2
2027-01-07T13:09:02+13:00,240.8,8.15,27,12.2
2027-01-07T13:09:03+13:00,240.4,8.31,27,11.5
2027-01-07T13:09:04+13:00,241.1,8.22,24,12.4
2027-01-07T13:09:05+13:00,237.8,8.32,22,12.0
2027-01-07T13:09:06+13:00,238.5,8.22,25,12.1
2027-01-07T13:09:07+13:00,242.2,8.29,23,11.9
2027-01-07T13:09:08+13:00,243.7,8.18,26,11.2
2027-01-07T13:09:09+13:00,239.5,8.31,23,12.3
2027-01-07T13:09:10+13:00,239.9,8.40,26,11.5
2027-01-07T13:09:11+13:00,242.3,8.42,22,12.4
2027-01-07T13:09:12+13:00,239.1,8.32,24,11.6
2027-01-07T13:09:13+13:00,242.5,8.43,25,12.3
2027-01-07T13:09:14+13:00,244.1,8.29,22,12.3
2027-01-07T13:09:15+13:00,242.1,8.32,20,11.7
2027-01-07T13:09:16+13:00,241.0,8.33,23,12.0
2027-01-07T13:09:17+13:00,239.1,8.46,23,11.4
2027-01-07T13:09:18+13:00,238.9,8.35,28,12.3
2027-01-07T13:09:19+13:00,241.0,8.51,23,12.1
2027-01-07T13:09:20+13:00,241.3,8.41,20,12.1
2027-01-07T13:09:21+13:00,241.3,8.39,23,12.0
2027-01-07T13:09:22+13:00,241.1,8.49,24,12.3
2027-01-07T13:09:23+13:00,236.9,8.39,24,12.5
2027-01-07T13:09:24+13:00,236.0,8.34,25,11.9
2027-01-07T13:09:25+13:00,235.5,8.35,22,11.4
2027-01-07T13:09:26+13:00,236.8,8.36,19,12.4
2027-01-07T13:09:27+13:00,238.9,8.43,21,12.1
