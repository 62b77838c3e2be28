cell,terrain,land,summit,water,isle
0106,plains,18,683,sea,1
0202,beach,3,522,sea,1
0204,plains,27,1248,sea,1
0205,plains,14,912,sea,1
0206,plains,100,1582,sea,1
0207,plains,43,1172,sea,1
0208,beach,7,329,sea,1
0302,plains,84,6822,sea,1
0303,forest,61,3940,sea,1
0304,forest,100,6712,none,1
0305,plains,98,1899,sea,1
0306,forest,100,1629,none,1
0307,plains,100,1429,sea,1
0308,beach,47,555,sea,1
0401,beach,8,161,sea,1
0402,plains,48,5107,sea,1
0403,mountains,100,9859,none,1
0404,mountains,100,8838,none,1
0405,plains,100,2143,none,1
0406,plains,100,1852,sea,1
0407,plains,100,1698,sea,1
0408,plains,65,1189,sea,1
0409,beach,2,187,sea,1
0502,plains,12,1431,sea,1
0503,mountains,97,8895,sea,1
0504,mountains,100,8696,none,1
0505,plains,96,3786,lake,1
0506,plains,86,1504,sea,1
0507,plains,46,951,sea,1
0508,beach,29,535,sea,1
0509,beach,5,390,sea,1
0603,hills,65,5150,sea,1
0604,forest,88,3893,sea,1
0605,plains,100,2150,none,1
0606,plains,48,832,sea,1
0607,beach,2,99,sea,4
0704,beach,12,459,sea,1
0705,plains,95,1261,sea,1
0706,beach,1,101,sea,1
0805,beach,4,180,sea,1
