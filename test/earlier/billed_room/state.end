
2173429933 27984 44 2 6301
