cell,terrain,land,summit,water,isle
0101,forest,1,2096,sea,1
