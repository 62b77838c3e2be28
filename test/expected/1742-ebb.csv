cell,terrain,land,summit,water,isle
0104,beach,1,97,sea,5
0106,beach,1,50,sea,1
0108,plains,16,529,sea,1
0203,beach,8,348,sea,1
0204,plains,86,1902,sea,1
0205,plains,51,1300,sea,1
0206,plains,52,519,sea,1
0207,plains,65,1439,both,1
0208,beach,19,555,both,1
0303,beach,21,1071,both,1
0304,forest,100,1818,lake,1
0305,plains,92,1522,both,1
0306,plains,70,1214,sea,1
0307,plains,40,1315,sea,1
0308,plains,69,1628,sea,1
0309,plains,12,593,sea,2
0310,beach,1,42,sea,2
0403,plains,42,2228,sea,1
0404,plains,95,2035,lake,1
0405,forest,100,2045,none,1
0406,plains,85,1400,lake,1
0407,plains,100,1873,lake,1
0408,plains,73,1030,both,1
0409,beach,28,870,sea,2
0410,plains,40,1031,sea,1
0411,beach,1,102,sea,4
0502,beach,1,2,sea,18
0503,plains,48,2087,sea,1
0504,forest,99,2657,lake,1
0505,plains,59,3688,lake,1
0506,forest,100,5404,none,1
0507,plains,90,1351,both,1
0508,plains,87,1412,both,1
0509,plains,93,1775,both,1
0510,plains,71,1656,both,1
0511,beach,8,367,sea,1
0603,plains,57,2582,sea,1
0604,hills,86,7037,sea,1
0605,hills,100,7421,none,1
0606,hills,100,6046,none,1
0607,forest,73,3014,sea,1
0608,plains,69,983,sea,1
0609,plains,65,990,both,1
0610,beach,31,855,both,1
0611,beach,1,-201,sea,1
0703,forest,28,5255,sea,1
0704,mountains,100,8964,none,1
0705,snow,100,10610,none,1
0706,mountains,100,7686,none,1
0707,plains,90,4304,sea,1
0708,plains,52,648,both,1
0709,beach,13,397,sea,1
0710,beach,1,-140,sea,27
0711,beach,1,50,sea,1
0803,plains,20,2562,sea,1
0804,plains,41,3347,sea,1
0805,hills,100,8793,none,1
0806,hills,100,5890,none,1
0807,plains,91,2603,both,1
0808,beach,66,607,both,1
0809,plains,17,836,sea,1
0905,forest,39,4545,sea,1
0906,plains,39,2672,sea,1
0907,plains,73,3043,sea,1
0909,beach,2,67,sea,6
1007,beach,1,156,sea,1
