firm,size,sector,founded
1,80,retail,1975
2,1200,retail,1954
3,400,retail,1973
4,400,retail,1982
5,35,retail,1955
6,150,mining,1954
7,35,retail,1985
8,150,retail,2002
