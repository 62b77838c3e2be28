cell,terrain,land,summit,water,isle
