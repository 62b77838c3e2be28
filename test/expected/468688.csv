cell,terrain,land,summit,water,isle
0104,beach,1,30,sea,1
0105,beach,2,126,sea,1
0202,plains,19,866,sea,1
0203,plains,78,1515,sea,1
0204,plains,97,1115,sea,1
0205,plains,71,1158,sea,1
0206,beach,3,237,sea,1
0302,plains,16,1267,sea,1
0303,plains,74,1644,sea,1
0304,plains,92,1201,lake,1
0305,plains,100,1386,none,1
0306,plains,33,466,sea,1
0401,beach,9,210,sea,1
0402,plains,43,3295,sea,1
0403,plains,78,5950,sea,1
0404,plains,100,5299,none,1
0405,plains,100,1487,none,1
0406,plains,68,609,both,1
0502,forest,78,7523,sea,1
0503,mountains,100,8242,none,1
0504,plains,93,4439,lake,1
0505,beach,31,368,sea,1
0506,beach,37,345,sea,1
0602,plains,37,5431,sea,1
0603,forest,83,5406,sea,1
0604,forest,100,2117,sea,1
0605,beach,16,449,sea,1
0703,beach,1,1,sea,1
0704,plains,13,836,sea,1
