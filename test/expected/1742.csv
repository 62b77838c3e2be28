cell,terrain,land,summit,water,isle
0207,beach,6,166,sea,6
0208,plains,24,890,sea,1
0210,beach,5,261,sea,1
0211,beach,1,53,sea,1
0212,plains,57,890,sea,1
0304,beach,1,35,sea,5
0305,beach,9,405,sea,1
0306,plains,83,1891,sea,1
0307,plains,55,975,sea,1
0308,plains,69,1300,both,1
0309,beach,10,222,sea,1
0310,plains,62,416,sea,1
0311,plains,89,1439,sea,1
0312,plains,39,892,sea,1
0313,beach,16,254,sea,1
0405,plains,36,755,sea,1
0406,forest,100,1902,none,1
0407,plains,85,1534,lake,1
0408,plains,100,1338,both,1
0409,plains,61,519,sea,1
0410,beach,22,307,sea,1
0411,plains,18,593,sea,1
0412,plains,12,1013,sea,1
0414,beach,1,45,sea,2
0505,beach,36,838,sea,1
0506,plains,100,1818,none,1
0507,forest,100,1560,none,1
0508,forest,100,1814,none,1
0509,plains,47,733,sea,1
0510,plains,86,1214,sea,1
0511,plains,77,1569,sea,1
0512,forest,100,1873,none,1
0513,plains,36,1165,both,1
0514,plains,71,870,sea,2
0515,beach,11,373,sea,2
0604,beach,10,791,sea,1
0605,plains,63,2240,sea,1
0606,plains,100,1987,none,1
0607,forest,100,2080,none,1
0608,forest,99,1842,lake,1
0609,plains,96,1520,both,1
0610,plains,95,1270,lake,1
0611,forest,100,1803,none,1
0612,plains,94,1259,lake,1
0613,plains,54,675,sea,1
0614,plains,12,704,sea,1
0615,beach,1,54,sea,2
0616,beach,3,147,sea,4
0705,plains,83,2585,sea,1
0706,plains,97,2438,lake,1
0707,forest,86,2249,lake,1
0708,plains,34,1680,lake,1
0709,beach,53,744,lake,1
0710,plains,100,1400,lake,1
0711,plains,97,1274,lake,1
0712,plains,95,1287,lake,1
0713,plains,47,700,both,1
0714,plains,98,1018,both,1
0715,beach,48,962,both,1
0716,plains,75,1031,sea,1
0717,beach,7,251,sea,4
0803,beach,1,2,sea,113
0804,plains,22,967,sea,1
0805,forest,77,2880,sea,1
0806,forest,100,3399,none,1
0807,plains,53,2058,lake,1
0808,hills,100,5401,lake,1
0809,forest,100,5366,none,1
0810,forest,100,3478,sea,1
0811,plains,70,1287,sea,1
0812,plains,92,1412,both,1
0813,beach,69,1025,lake,1
0814,plains,71,1099,lake,1
0815,forest,100,1775,lake,1
0816,plains,53,897,sea,1
0817,beach,17,675,sea,1
0904,plains,16,576,sea,1
0905,plains,93,3236,sea,1
0906,forest,92,6112,sea,1
0907,forest,100,7216,none,1
0908,mountains,100,9664,none,1
0909,mountains,100,7474,none,1
0910,hills,100,5767,none,1
0911,plains,65,1626,sea,1
0912,plains,63,983,both,1
0913,plains,88,987,lake,1
0914,plains,40,931,sea,1
0915,plains,100,1351,sea,1
0916,beach,29,453,sea,3
1005,plains,18,1518,sea,1
1006,mountains,85,10468,sea,1
1007,mountains,100,10656,none,1
1008,snow,100,13417,none,1
1009,mountains,100,8197,none,1
1010,hills,100,5384,none,1
1011,forest,83,2677,sea,1
1012,beach,38,666,both,1
1013,plains,71,870,both,1
1015,beach,5,226,sea,1
1016,plains,20,796,sea,3
1017,plains,19,855,sea,3
1104,beach,4,367,sea,1
1105,forest,52,7966,sea,1
1106,snow,100,11506,none,1
1107,snow,100,14435,none,1
1108,snow,100,14770,none,1
1109,mountains,100,11017,none,1
1110,mountains,100,7093,none,1
1111,plains,99,2913,sea,1
1112,beach,10,411,sea,1
1113,plains,77,591,both,1
1114,plains,41,764,both,1
1115,beach,1,3,sea,18
1205,plains,67,6452,sea,1
1206,mountains,81,10265,sea,1
1207,snow,100,11184,none,1
1208,mountains,100,11950,none,1
1209,mountains,100,10356,none,1
1210,forest,100,5092,none,1
1211,plains,81,2951,both,1
1212,beach,58,487,sea,1
1213,plains,61,836,both,1
1214,beach,6,469,sea,1
1215,beach,1,49,sea,19
1305,plains,2,400,sea,1
1306,beach,12,424,sea,1
1307,hills,100,5471,sea,1
1308,mountains,96,6167,sea,1
1309,mountains,100,8063,none,1
1310,hills,100,5056,none,1
1311,forest,99,2714,lake,1
1312,plains,65,885,sea,1
1313,plains,63,527,sea,1
1314,beach,5,147,sea,1
1407,beach,10,534,sea,1
1408,beach,2,336,sea,1
1409,hills,100,5389,both,1
1410,plains,88,3459,sea,1
1411,plains,93,2027,sea,1
1412,beach,1,16,sea,1
1413,beach,9,175,sea,1
1509,beach,11,367,both,1
1511,beach,10,419,sea,1
