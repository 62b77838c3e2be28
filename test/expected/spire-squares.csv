cell,terrain,land,summit,water,isle
1115,snow,4,8347,sea,3
1215,snow,2,8219,sea,5
1313,snow,17,8943,sea,1
1315,snow,17,9015,sea,1
1316,snow,28,9765,sea,1
1317,snow,15,9031,sea,1
1318,snow,43,9795,sea,1
1413,snow,77,10476,sea,1
1414,snow,14,10168,sea,1
1415,snow,5,8899,sea,1
1416,snow,87,10934,sea,1
1417,snow,100,11390,sea,1
1418,snow,99,10505,sea,1
1419,snow,38,9722,sea,1
1420,snow,5,9391,sea,1
1513,snow,60,10956,both,1
1514,snow,93,11274,both,1
1515,snow,41,11034,sea,1
1516,snow,60,11325,sea,1
1517,snow,100,11406,none,1
1518,snow,100,10537,none,1
1519,snow,89,10771,sea,1
1520,snow,39,10153,sea,1
1521,snow,4,8534,sea,2
1612,snow,4,8429,sea,4
1613,snow,53,10068,both,1
1614,snow,87,11346,lake,1
1615,snow,100,13529,none,1
1616,snow,100,13677,none,1
1617,snow,100,13317,none,1
1618,snow,96,10534,sea,1
1619,snow,4,9496,sea,1
1621,snow,4,8386,sea,2
1712,snow,2,8140,sea,6
1713,snow,18,9480,sea,1
1714,snow,100,13274,none,1
1715,snow,100,13205,none,1
1716,snow,100,13865,none,1
1717,snow,100,14033,sea,1
1718,snow,90,11515,sea,1
1719,snow,13,9652,sea,1
1813,snow,20,9874,sea,1
1814,snow,100,12363,none,1
1815,snow,100,13021,none,1
1816,snow,92,14246,sea,1
1817,snow,24,13452,sea,1
1818,snow,5,9063,sea,1
1819,snow,7,9307,sea,1
1913,snow,4,8725,sea,1
1914,snow,86,10860,both,1
1915,snow,58,9765,both,1
1916,snow,1,8324,sea,1
2013,snow,2,8851,sea,1
2014,snow,72,11036,sea,1
2015,snow,76,11041,both,1
2016,snow,15,9786,sea,1
2115,snow,2,8381,sea,1
