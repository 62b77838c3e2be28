cell,terrain,land,summit,water,isle
0208,plains,43,904,sea,1
0210,plains,30,307,sea,1
0306,plains,35,324,sea,1
0307,plains,38,769,sea,1
0308,plains,100,1016,none,1
0309,plains,79,873,sea,1
0310,plains,95,1662,lake,1
0311,plains,68,980,sea,1
0312,plains,61,664,sea,1
0406,beach,2,49,sea,1
0407,plains,97,732,sea,1
0408,plains,100,1151,none,1
0409,plains,97,819,lake,1
0410,forest,89,2963,lake,1
0411,forest,100,2895,none,1
0412,forest,100,3437,none,1
0413,beach,32,323,sea,1
0414,plains,55,811,sea,1
0506,beach,16,208,sea,1
0507,plains,91,1272,sea,1
0508,forest,100,3293,none,1
0509,forest,93,3305,lake,1
0510,forest,100,4255,none,1
0511,hills,100,4849,none,1
0512,forest,100,4364,none,1
0513,forest,100,1647,sea,1
0514,plains,97,2123,sea,1
0515,beach,2,80,sea,1
0604,plains,25,257,sea,1
0605,plains,22,649,sea,1
0606,plains,100,1987,none,1
0607,forest,99,2598,sea,1
0608,hills,100,6687,none,1
0609,hills,100,6593,none,1
0610,mountains,100,6785,none,1
0611,mountains,100,6465,none,1
0612,hills,100,4909,none,1
0613,forest,100,2126,none,1
0614,plains,97,2288,sea,1
0615,beach,23,311,sea,1
0703,beach,31,243,sea,1
0704,beach,99,1348,lake,1
0705,plains,59,849,both,1
0706,forest,100,2910,lake,1
0707,plains,100,2011,none,1
0708,forest,100,3600,none,1
0709,mountains,100,7881,none,1
0710,mountains,100,7924,none,1
0711,mountains,100,8017,none,1
0712,mountains,100,6665,none,1
0713,forest,100,3965,none,1
0714,plains,39,1912,sea,1
0803,plains,43,317,sea,1
0804,plains,100,1691,none,1
0805,forest,89,2286,lake,1
0806,hills,100,4901,none,1
0807,forest,100,4905,none,1
0808,hills,100,7167,none,1
0809,mountains,100,7787,none,1
0810,mountains,100,8132,none,1
0811,mountains,100,7778,none,1
0812,mountains,100,7382,none,1
0813,forest,100,3130,none,1
0814,forest,80,2268,sea,1
0815,beach,36,510,sea,1
0816,beach,28,309,sea,2
0902,beach,3,171,sea,1
0903,beach,48,402,sea,1
0904,plains,100,769,none,1
0905,forest,100,3321,none,1
0906,hills,100,4454,none,1
0907,hills,100,4880,none,1
0908,hills,100,6028,none,1
0909,hills,100,7753,none,1
0910,mountains,100,7842,none,1
0911,mountains,100,8849,none,1
0912,hills,100,5954,none,1
0913,hills,100,4166,none,1
0914,plains,100,2624,none,1
0915,plains,74,913,sea,1
0916,beach,12,246,sea,2
1003,plains,85,861,sea,1
1004,plains,98,867,sea,1
1005,plains,100,2036,none,1
1006,forest,83,3357,lake,1
1007,hills,92,4745,lake,1
1008,forest,67,2914,lake,1
1009,forest,100,4967,none,1
1010,mountains,100,6832,none,1
1011,mountains,100,6522,none,1
1012,hills,100,3085,none,1
1013,hills,100,4150,none,1
1014,plains,45,1061,sea,1
1015,plains,15,450,sea,1
1103,beach,1,34,sea,1
1104,plains,61,859,sea,1
1105,plains,100,1677,none,1
1106,plains,84,1147,lake,1
1107,water,0,,lake,
1108,forest,65,2798,lake,1
1109,forest,100,2786,none,1
1110,plains,87,1781,lake,1
1111,plains,78,1928,lake,1
1112,plains,100,1621,sea,1
1113,plains,66,2380,sea,1
1204,beach,1,9,sea,1
1205,plains,70,793,sea,1
1206,plains,58,1010,sea,1
1207,plains,45,915,lake,1
1208,plains,84,1351,both,1
1209,forest,100,2673,none,1
1210,plains,76,1180,sea,1
1211,plains,85,498,sea,1
1212,beach,46,192,sea,1
1213,beach,21,271,sea,1
1307,plains,74,859,sea,1
1309,plains,11,673,sea,1
1310,beach,1,31,sea,1
1311,plains,74,442,sea,1
1312,beach,12,257,sea,1
1313,beach,5,69,sea,1
1411,beach,10,255,sea,1
1413,beach,4,9,sea,4
