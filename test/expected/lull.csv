cell,terrain,land,summit,water,isle
0002,plains,8,1045,sea,1
0101,forest,41,2096,sea,1
0102,plains,54,1789,sea,1
0201,forest,33,1981,sea,1
