id,year,firm,region,female,age,educ,hours,wage
1,2019,7,north,0,30,18,40,22.24
1,2021,7,north,0,32,18,20,24.07
1,2020,7,north,0,31,18,20,18.71
2,2021,2,west,0,41,10,40,13.46
2,2019,2,west,0,39,10,40,12.67
2,2020,2,west,0,40,10,38,16.12
3,2021,5,north,0,62,12,20,18.12
3,2020,5,north,0,61,12,40,15.59
3,2019,5,north,0,60,12,40,
4,2020,6,west,0,65,17,40,46.53
4,2021,6,west,0,66,17,38,34.43
4,2019,6,west,0,64,17,45,32.45
5,2020,8,west,1,58,18,32,36.05
5,2021,8,west,1,59,18,40,30.08
5,2019,8,west,1,57,18,32,29.03
6,2021,7,south,1,23,11,40,9.89
6,2020,7,south,1,22,11,38,10.5
6,2019,7,south,1,21,11,40,13.25
7,2021,4,north,0,23,11,38,10.47
7,2019,4,north,0,21,11,32,13.77
7,2020,4,north,0,22,11,32,11.35
8,2020,7,south,0,46,17,40,30.86
8,2021,7,south,0,47,17,32,27.58
8,2019,7,south,0,45,17,20,26.07
9,2021,3,west,0,24,9,32,10.85
9,2019,3,west,0,22,9,32,10.76
9,2020,3,west,0,23,9,40,14.8
10,2019,5,south,1,45,16,45,19.05
10,2021,5,south,1,47,16,32,20.15
10,2020,5,south,1,46,16,32,30.1
11,2021,5,north,1,27,17,38,12.6
11,2019,5,north,1,25,17,40,18.21
11,2020,5,north,1,26,17,40,14.52
12,2019,4,west,0,31,15,45,
12,2020,4,west,0,32,15,38,24.66
12,2021,4,west,0,33,15,40,21.8
13,2019,2,south,1,62,14,40,18.94
13,2021,2,south,1,64,14,40,23.8
13,2020,2,south,1,63,14,45,17.1
14,2020,3,south,0,41,12,45,17.91
14,2021,3,south,0,42,12,45,11.72
14,2019,3,south,0,40,12,32,
15,2021,8,west,1,59,11,20,14.03
15,2020,8,west,1,58,11,45,14.92
15,2019,8,west,1,57,11,40,9.65
16,2020,4,south,0,30,9,38,11.16
16,2019,4,south,0,29,9,45,12.4
16,2021,4,south,0,31,9,40,11.43
17,2021,3,west,1,50,11,32,15.72
17,2019,3,west,1,48,11,40,11.29
17,2020,3,west,1,49,11,45,15.7
18,2019,4,north,1,22,17,20,21.64
18,2020,4,north,1,23,17,20,15.19
18,2021,4,north,1,24,17,40,18.43
19,2021,8,south,0,62,13,32,31.2
19,2019,8,south,0,60,13,32,17.35
19,2020,8,south,0,61,13,45,18.59
20,2021,3,north,0,31,13,38,19.43
20,2020,3,north,0,30,13,20,19.84
20,2019,3,north,0,29,13,40,16.66
