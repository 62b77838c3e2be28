cell,terrain,land,summit,water,isle
0002,beach,46,1701,sea,1
0101,beach,32,990,sea,1
0102,forest,100,9777,none,1
0103,beach,59,8575,sea,1
0104,beach,25,-1404,sea,1
0201,beach,93,1843,sea,1
0202,plains,100,1913,none,1
0203,beach,97,9394,sea,1
0204,beach,2,-8210,sea,1
0301,beach,37,42,sea,1
0302,beach,44,-1278,both,1
0303,beach,58,683,sea,1
