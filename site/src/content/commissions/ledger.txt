3
127 31
12 12 47
8
17 7
7 145 18
26
144 28
22 15 14
2
15 19
59 0 3
10
3 56
78 6 0
15
34 43
2 6 15
33
26 44
3 4 38
6
4 17
35 17 16
12
5 109
36 116 46
1
7 63
148 72 0
30
1 0
354 29 1
7
13 3
0 1 4
29
42 22
38 1 12
19
5 14
18 2 0
46
16 10
54 4 52
14
16 3
8 0 0
0
18 5
59 5 82
1
0 9
16 32 17
16
28 62
5 21 7
5
32 2
0 20 2
24
33 1
27 6 21
33
9 50
73 92 61
17
64 4
53 10 162
5
125 2
51 14 86
41
10 6
31 4 50
9
29 11
12 4 213
5
6 16
21 4 2
5
145 11
0 3 16
7
2 44
11 8 54
35
6 100
4 6 20
1
65 2
10 56 121
11
14 8
40 11 141
28
91 2
0 2 76
1
38 13
72 8 0
1
24 20
1 79 13
10
7 7
4 2 0
15
40 51
14 16 14
37
17 13
94 0 9
3
43 93
14 2 4
10
10 17
10 31 29
20
9 111
9 16 2
41
22 7
0 8 74
2
5 1
183 0 13
29
3 12
6 4 0
29
25 50
0 1 3
11
0 1
11 31 13
1
57 70
18 36 64
25
69 1
11 71 124
46
4 14
7 34 0
0
0 15
10 51 11
7
4 15
11 9 27
1
0 49
10 1 19
26
16 0
14 6 25
12
0 2
1 32 8
80
4 4
4 3 14
16
19 13
1 3 1
8
3 14
56 2 7
189
5 1
33 17 6
12
0 20
63 10 8
1
7 3
71 0 54
2
4 129
14 17 3
9
12 20
15 5 13
32
0 18
41 2 1
3
69 4
49 0 13
13
5 15
13 1 14
2
59 5
28 13 21
11
6 3
28 4 67
8
105 70
3 8 4
3
31 2
22 23 7
67
7 54
2 7 7
6
9 12
8 8 4
13
2 12
2 99 6
10
9 67
134 3 13
3
36 23
41 9 13
2
33 16
121 0 4
1
76 47
28 35 1
0
113 9
75 7 2
9
20 9
5 5 2
3
0 10
25 14 66
24
77 0
25 65 20
11
41 9
10 8 8
0
3 2
8 2 127
5
0 9
11 12 3
1
2 158
7 82 1
2
10 28
4 5 2
5
3 10
80 4 21
1
19 4
21 6 2
0
7 50
8 19 126
4
2 5
5 8 55
70
21 6
13 12 17
3
8 7
31 51 59
2
36 4
368 6 31
0
79 6
30 2 27
6
4 20
13 2 30
3
11 62
24 10 22
12
33 3
42 53 5
3
10 0
1 0 33
10
27 36
1 3 222
20
33 9
59 6 1
6
10 6
11 13 23
4
8 4
7 15 3
25
0 55
18 20 32
18
39 52
10 10 1
33
16 5
69 24 54
0
1 2
21 44 6
2
6 0
109 149 3
2
4 3
158 39 63
3
70 10
33 22 11
5
0 95
14 65 0
3
8 2
0 50 19
1
0 17
8 79 106
9
1 12
9 97 39
4
1 8
27 21 20
0
2 8
72 11 1
18
19 30
10 93 6
80
92 149
6 47 34
4
52 2
12 23 10
2
72 42
13 17 23
3
90 4
5 166 15
13
3 1
33 8 0
58
66 4
20 0 46
16
18 4
0 4 27
1
8 4
78 0 96
2
7 58
64 5 37
2
19 27
9 13 17
7
95 7
37 6 29
13
6 13
14 9 24
3
8 26
19 8 128
3
6 15
1 54 5
2
10 5
30 5 17
23
40 22
30 4 103
56
16 3
38 64 13
24
26 2
94 113 0
11
18 10
48 0 4
7
44 91
7 92 12
23
2 9
0 16 0
2
7 8
66 14 28
7
2 1
67 43 3
0
85 29
4 20 14
12
6 23
3 17 10
43
1 13
52 45 6
2
1 2
24 1 0
1
33 7
11 1 28
16
0 11
43 5 66
19
82 4
34 23 51
3
84 134
24 6 127
23
37 22
1 9 9
15
143 32
8 73 0
54
8 11
24 42 29
43
3 9
3 1 23
3
13 8
61 118 22
0
6 6
31 26 0
51
64 89
22 37 10
0
41 109
0 18 4
103
4 24
23 15 7
33
8 21
63 10 47
0
8 39
6 0 1
43
26 4
10 12 1
52
24 50
24 154 10
20
7 19
2 9 15
1
14 24
3 3 11
18
15 4
137 4 22
1
10 1
26 102 50
30
9 12
59 16 3
0
15 6
76 7 17
17
71 47
124 48 12
5
11 37
10 33 12
58
171 210
161 18 4
0
51 1
9 63 0
32
0 27
32 51 0
3
4 6
184 15 10
39
67 16
110 1 13
7
15 1
69 8 21
1
17 38
48 180 38
27
0 4
63 69 11
24
35 11
30 2 12
21
4 10
20 4 9
0
16 46
17 46 22
0
38 28
0 96 7
15
17 0
21 12 93
10
80 14
9 9 23
22
72 34
47 56 61
5
47 16
5 14 100
0
25 1
1 1 54
48
4 5
41 9 39
6
31 4
57 1 5
10
6 0
56 5 1
3
15 26
3 5 140
19
1 5
9 200 1
5
3 7
20 25 10
2
144 9
26 14 7
7
221 4
3 2 26
40
7 75
1 13 14
3
14 64
1 17 4
55
6 1
0 7 1
33
87 12
31 3 1
0
3 20
14 2 13
7
13 23
2 2 55
9
119 2
28 76 28
24
8 5
2 22 13
12
11 29
47 2 234
1
1 2
39 467 6
10
4 2
109 5 1
2
12 38
77 0 8
5
2 27
0 47 8
44
2 35
7 5 8
28
4 19
5 22 9
9
2 6
3 33 225
35
107 167
42 14 7
8
2 0
4 1 3
4
4 4
1 12 3
0
1 20
33 38 1
7
0 15
20 19 9
2
24 8
3 57 21
1
28 91
6 154 10
5
44 33
9 25 12
1
1 8
1 60 5
30
4 11
290 0 4
28
11 23
8 38 23
20
44 11
50 10 66
0
4 0
58 7 39
42
32 37
20 5 130
35
7 33
35 2 21
11
2 16
10 9 1
27
0 25
6 3 16
3
115 148
165 4 0
2
5 17
29 3 30
14
19 8
2 32 27
6
46 22
41 2 15
6
151 6
58 10 0
4
1 1
9 4 13
22
6 3
10 2 4
18
9 2
38 16 23
0
14 84
29 7 19
3
5 5
0 10 1
0
98 64
17 104 0
9
13 2
136 15 1
3
12 21
67 75 0
7
17 16
1 47 10
16
15 4
6 37 3
13
7 6
0 10 8
44
58 100
8 5 45
6
62 48
13 4 3
10
8 12
63 44 67
2
7 9
34 7 23
1
12 15
5 13 23
19
18 4
10 6 12
5
68 57
13 16 1
11
14 103
13 9 13
4
41 6
7 38 0
2
96 4
130 8 4
2
32 0
31 34 5
22
38 4
14 43 7
3
0 15
8 2 9
14
6 2
78 1 0
2
29 0
10 4 23
17
11 7
49 52 7
44
50 18
256 25 6
18
94 10
39 40 1
10
6 9
109 7 3
24
21 0
136 10 108
8
57 24
4 8 14
9
33 5
2 42 23
0
45 99
22 46 62
2
39 1
6 0 3
56
104 1
34 13 9
16
4 14
4 37 50
56
180 14
139 10 23
49
108 0
7 87 0
14
18 5
43 62 0
30
90 2
1 105 39
9
15 0
103 1 146
16
28 33
100 3 89
9
130 23
0 23 9
15
7 8
1 11 83
8
2 7
221 23 8
8
63 5
14 1 198
26
4 20
68 2 117
8
4 69
8 3 37
5
0 29
4 9 0
1
1 4
17 40 13
4
23 3
35 101 16
158
33 6
53 12 47
70
17 24
70 34 17
6
0 112
66 11 7
0
8 17
95 10 2
0
4 32
8 4 4
56
12 53
86 73 2
49
15 9
15 2 73
24
52 104
18 30 22
5
59 6
5 63 13
8
4 5
2 2 15
11
4 5
2 25 23
4
8 15
13 2 1
21
9 24
41 16 34
32
21 5
46 80 3
10
14 8
33 1 19
12
9 37
10 4 21
24
37 17
123 10 22
1
6 8
51 39 4
8
2 7
15 55 18
1
1 25
6 0 3
3
77 4
178 5 79
0
38 10
0 60 6
0
37 1
23 4 33
6
0 63
24 14 11
6
6 3
24 10 71
0
8 22
11 20 3
7
27 0
5 22 0
54
109 4
34 24 9
21
25 20
43 8 1
15
2 16
35 9 43
2
27 0
22 23 42
10
5 26
5 1 33
12
11 2
35 14 16
5
45 1
12 0 2
36
0 9
20 0 3
18
130 2
59 7 37
87
3 12
70 5 0
1
1 6
282 1 11
76
43 87
0 15 14
5
9 8
32 1 41
22
31 14
8 1 9
51
14 29
6 67 32
14
8 19
9 0 3
3
2 56
40 4 30
6
0 4
69 10 19
0
61 70
13 88 2
26
7 14
54 107 29
27
18 25
54 46 18
0
0 9
85 20 0
6
82 9
74 10 1
8
16 34
27 8 12
