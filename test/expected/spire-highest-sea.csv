cell,terrain,land,summit,water,isle
1012,snow,4,9613,sea,1
1014,snow,24,10715,sea,1
1016,snow,30,10396,sea,1
1111,snow,3,9614,sea,1
1112,snow,59,11274,sea,1
1114,snow,9,10583,sea,1
1115,snow,82,11390,sea,1
1116,snow,69,10517,sea,1
1117,snow,12,9917,sea,1
1118,snow,13,10271,sea,1
1212,snow,18,10318,sea,1
1213,snow,64,12559,sea,1
1214,snow,96,13677,sea,1
1215,snow,91,11872,sea,1
1216,snow,81,11432,both,1
1217,snow,37,10771,sea,1
1218,snow,1,9146,sea,4
1312,snow,41,11197,sea,1
1313,snow,100,13091,sea,1
1314,snow,100,13442,none,1
1315,snow,100,14033,none,1
1316,snow,60,11515,sea,1
1317,snow,1,9307,sea,1
1412,snow,30,10535,sea,1
1413,snow,100,13274,sea,1
1414,snow,48,13861,sea,1
1415,snow,49,14246,sea,1
1417,snow,5,9652,sea,1
1512,snow,25,10885,sea,2
1513,snow,24,10145,sea,2
1514,snow,18,11041,sea,2
1613,snow,34,11036,sea,2
