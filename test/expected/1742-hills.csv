cell,terrain,land,summit,water,isle
0205,beach,5,381,sea,1
0206,plains,50,877,sea,1
0210,plains,49,510,sea,1
0211,beach,2,40,sea,1
0304,plains,24,468,sea,1
0305,plains,96,1606,sea,1
0306,plains,100,1533,none,1
0307,beach,34,629,sea,1
0308,beach,15,290,sea,1
0309,plains,48,466,sea,1
0310,plains,95,562,sea,1
0311,beach,26,213,sea,1
0404,beach,30,345,sea,1
0405,plains,100,1606,none,1
0406,plains,100,1027,none,1
0407,plains,100,746,none,1
0408,beach,96,381,sea,1
0409,plains,96,313,sea,1
0410,plains,59,424,sea,1
0504,beach,4,132,sea,1
0505,beach,73,675,sea,1
0506,plains,100,689,none,1
0507,plains,100,651,none,1
0508,plains,100,918,none,1
0509,plains,100,872,none,1
0510,plains,100,545,none,1
0511,beach,41,178,sea,1
0512,beach,74,450,sea,1
0513,beach,9,65,sea,1
0514,beach,1,124,sea,1
0605,plains,45,742,sea,1
0606,forest,100,2297,none,1
0607,plains,100,1112,none,1
0608,forest,100,1767,none,1
0609,plains,100,1134,none,1
0610,plains,88,986,sea,1
0611,plains,100,564,sea,1
0612,plains,90,610,sea,1
0613,plains,74,458,sea,1
0614,beach,44,245,sea,1
0704,beach,1,46,sea,1
0705,plains,75,1720,sea,1
0706,forest,100,2028,none,1
0707,forest,100,2376,none,1
0708,forest,100,3438,none,1
0709,forest,100,1307,none,1
0710,plains,90,1323,sea,1
0711,beach,3,65,sea,1
0712,beach,1,16,sea,1
0713,plains,80,448,sea,1
0714,beach,4,108,sea,1
0804,plains,45,513,sea,1
0805,plains,98,1204,sea,1
0806,forest,100,4512,none,1
0807,hills,100,4038,none,1
0808,hills,100,4146,none,1
0809,forest,100,2591,none,1
0810,plains,100,1818,none,1
0811,beach,27,182,sea,1
0814,beach,26,136,sea,2
0904,plains,59,2336,sea,1
0905,forest,100,4274,none,1
0906,hills,100,5424,none,1
0907,hills,100,5222,none,1
0908,hills,100,4876,none,1
0909,forest,100,2462,none,1
0910,plains,100,1200,none,1
0911,beach,30,605,sea,1
0913,beach,4,49,sea,3
0914,beach,47,120,sea,2
0915,beach,1,19,sea,2
1004,plains,30,864,sea,1
1005,hills,100,4864,none,1
1006,hills,100,5209,none,1
1007,mountains,100,6001,none,1
1008,hills,100,4797,none,1
1009,forest,100,3682,none,1
1010,plains,100,2290,none,1
1011,beach,40,480,sea,1
1105,plains,84,3037,sea,1
1106,plains,100,2022,sea,1
1107,hills,100,4935,none,1
1108,forest,100,3799,none,1
1109,forest,100,2176,none,1
1110,plains,100,1393,none,1
1111,plains,79,322,sea,1
1112,beach,14,155,sea,1
1205,beach,15,464,sea,1
1206,beach,2,36,sea,1
1207,plains,66,2515,sea,1
1208,plains,30,1191,sea,1
1209,forest,100,1908,none,1
1210,plains,40,753,sea,1
1211,beach,56,237,both,1
1309,beach,15,525,sea,1
