cell,terrain,land,summit,water,isle
0204,forest,30,1902,sea,3
0205,forest,1,1300,sea,13
0207,forest,4,1439,sea,11
0303,forest,1,1071,sea,3
0304,forest,45,1818,sea,3
0305,forest,8,1522,sea,10
0306,forest,5,1214,sea,6
0307,forest,1,1315,sea,4
0308,forest,15,1628,sea,4
0403,forest,15,2228,sea,7
0404,forest,21,2035,sea,2
0405,forest,64,2045,sea,2
0406,forest,10,1400,sea,8
0407,forest,37,1873,sea,4
0408,forest,1,1030,sea,27
0410,forest,1,1031,sea,23
0503,forest,12,2087,sea,1
0504,forest,43,2657,both,1
0505,forest,20,3688,sea,1
0506,hills,85,5404,sea,1
0507,forest,9,1351,sea,8
0508,forest,5,1412,sea,9
0509,forest,13,1775,sea,5
0510,forest,12,1656,sea,5
0603,forest,11,2582,both,1
0604,hills,73,7037,both,1
0605,hills,96,7421,sea,1
0606,hills,100,6046,none,1
0607,forest,30,3014,sea,1
0703,forest,15,5255,sea,1
0704,mountains,100,8964,sea,1
0705,snow,100,10610,none,1
0706,mountains,96,7686,both,1
0707,forest,33,4304,sea,1
0803,forest,4,2562,sea,1
0804,forest,13,3347,sea,1
0805,hills,100,8793,none,1
0806,hills,100,5890,sea,1
0807,forest,31,2603,sea,1
0905,forest,24,4545,both,1
0906,forest,11,2672,sea,1
0907,forest,24,3043,sea,1
