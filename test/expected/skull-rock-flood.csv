cell,terrain,land,summit,water,isle
0205,plains,28,1261,both,1
0206,plains,36,1172,both,1
0302,forest,32,4418,sea,1
0303,forest,52,3956,sea,1
0304,forest,70,3247,both,1
0305,plains,98,1655,both,1
0306,plains,87,1438,both,1
0307,plains,19,1300,both,1
0402,hills,70,6874,sea,1
0403,mountains,100,9859,none,1
0404,forest,99,6712,lake,1
0405,plains,87,1581,lake,1
0406,plains,85,1852,both,1
0407,plains,14,1189,sea,1
0502,plains,18,5017,sea,1
0503,mountains,100,8895,none,1
0504,mountains,99,7612,lake,1
0505,plains,66,1504,both,1
0506,plains,23,1180,sea,1
0507,plains,32,1179,sea,1
0508,plains,1,366,sea,9
0602,plains,3,1006,sea,1
0603,hills,60,6105,sea,1
0604,forest,96,6077,both,1
0605,plains,70,1502,both,1
0606,plains,5,537,sea,1
0704,plains,45,2128,both,1
0705,plains,38,932,both,1
