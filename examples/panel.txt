# A made-up sector antenna: a column of eight elements in front of a reflector.
name Sector panel, 65°, 1800 MHz

horizontal
0 17.0
4 16.9
8 16.7
12 16.3
16 15.8
20 15.4
24 14.9
28 14.3
32 13.4
36 12.3
40 11.4
44 10.6
48 9.7
52 8.3
56 6.7
60 5.2
64 4.1
68 2.8
72 1.0
76 -1.1
80 -3.0
84 -4.6
88 -6.3
92 -8.3
96 -10.8
100 -13.6
104 -17.4
108 -27.0
112 -17.1
116 -11.0
120 -7.5
124 -5.3
128 -4.2
132 -4.5
136 -6.2
140 -9.0
144 -11.8
148 -13.6
152 -13.5
156 -12.2
160 -10.4
164 -8.6
168 -6.9
172 -5.5
176 -4.8
180 -5.1
184 -5.9
188 -7.0
192 -8.2
196 -10.1
200 -12.5
204 -14.7
208 -15.3
212 -13.7
216 -11.2
220 -9.0
224 -8.0
228 -7.8
232 -8.5
236 -10.7
240 -15.4
244 -26.5
248 -19.3
252 -14.1
256 -10.8
260 -8.3
264 -6.5
268 -4.8
272 -2.9
276 -0.8
280 1.1
284 2.6
288 3.8
292 5.2
296 6.8
300 8.4
304 9.6
308 10.5
312 11.3
316 12.4
320 13.5
324 14.3
328 14.8
332 15.3
336 15.8
340 16.3
344 16.7
348 16.9
352 17.0
356 17.0

vertical
-180 -8.36
-175 -9.17
-170 -11.43
-165 -14.53
-160 -17.43
-155 -19.24
-150 -19.98
-145 -20.22
-140 -20.33
-135 -20.47
-130 -20.74
-125 -21.19
-120 -21.92
-115 -23.02
-110 -24.59
-105 -26.65
-100 -29.07
-95 -31.29
-90 -32.26
-89 -29.87
-88 -27.24
-87 -24.92
-86 -22.92
-85 -21.17
-84 -19.63
-83 -18.26
-82 -17.05
-81 -15.97
-80 -15.02
-79 -14.18
-78 -13.46
-77 -12.86
-76 -12.38
-75 -12.02
-74 -11.81
-73 -11.75
-72 -11.87
-71 -12.21
-70 -12.82
-69 -13.76
-68 -15.18
-67 -17.31
-66 -20.55
-65 -24.17
-64 -20.86
-63 -16.55
-62 -13.42
-61 -11.09
-60 -9.30
-59 -7.94
-58 -6.92
-57 -6.22
-56 -5.82
-55 -5.73
-54 -5.98
-53 -6.62
-52 -7.75
-51 -9.56
-50 -12.47
-49 -17.59
-48 -22.78
-47 -15.09
-46 -10.66
-45 -7.94
-44 -6.20
-43 -5.15
-42 -4.69
-41 -4.78
-40 -5.49
-39 -6.96
-38 -9.59
-37 -14.53
-36 -28.64
-35 -14.41
-34 -9.16
-33 -6.31
-32 -4.69
-31 -3.95
-30 -3.99
-29 -4.89
-28 -6.90
-27 -10.88
-26 -20.35
-25 -14.08
-24 -7.72
-23 -4.44
-22 -2.62
-21 -1.81
-20 -1.91
-19 -3.03
-18 -5.57
-17 -10.93
-16 -16.81
-15 -7.63
-14 -3.07
-13 -0.65
-12 0.42
-11 0.27
-10 -1.44
-9 -6.26
-8 -13.06
-7 -1.03
-6 4.84
-5 8.64
-4 11.36
-3 13.38
-2 14.88
-1 15.95
0 16.64
1 17.00
2 17.02
3 16.71
4 16.05
5 15.01
6 13.53
7 11.50
8 8.70
9 4.68
10 -2.04
11 -15.04
12 -2.86
13 1.26
14 2.94
15 3.32
16 2.71
17 1.13
18 -1.69
19 -6.68
20 -16.95
21 -9.62
22 -4.37
23 -1.89
24 -0.76
25 -0.58
26 -1.20
27 -2.67
28 -5.23
29 -9.61
30 -18.55
31 -14.80
32 -8.77
33 -5.85
34 -4.34
35 -3.73
36 -3.84
37 -4.61
38 -6.10
39 -8.54
40 -12.54
41 -20.65
42 -20.30
43 -13.12
44 -9.77
45 -7.90
46 -6.89
47 -6.49
48 -6.61
49 -7.19
50 -8.27
51 -9.90
52 -12.27
53 -15.81
54 -21.64
55 -24.03
56 -17.80
57 -14.36
58 -12.26
59 -10.91
60 -10.08
61 -9.62
62 -9.47
63 -9.56
64 -9.89
65 -10.41
66 -11.12
67 -12.02
68 -13.10
69 -14.37
70 -15.83
71 -17.49
72 -19.37
73 -21.47
74 -23.77
75 -26.07
76 -27.60
77 -27.42
78 -26.50
79 -25.74
80 -25.30
81 -25.15
82 -25.26
83 -25.59
84 -26.13
85 -26.86
86 -27.77
87 -28.84
88 -30.03
89 -31.27
90 -32.26
95 -31.29
100 -29.07
105 -26.65
110 -24.59
115 -23.02
120 -21.92
125 -21.19
130 -20.74
135 -20.47
140 -20.33
145 -20.22
150 -19.98
155 -19.24
160 -17.43
165 -14.53
170 -11.43
175 -9.17
