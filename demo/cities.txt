-74,41 -77,39 -71,42 -88,42 -79,44 -84,34 -81,27 -96,31 -105,40 -112,33 -118,34 -122,38 -122,48 -93,45 -99,19 -90,15
-74,5 -67,10 -77,-12 -71,-33 -58,-35 -47,-23 -43,-22 -36,-8 -48,-16
-1,52 2,49 5,52 9,49 13,52 9,45 13,42 -4,40 -8,40 21,52 19,47 18,59 30,60 38,56 31,50 29,41 23,38 61,57 83,55
31,30 3,36 -7,33 4,7 15,-4 28,-26 19,-34 37,-1 39,9 35,32 47,25 55,25 51,36 44,33 69,41
67,25 74,32 77,29 73,19 78,13 88,23 83,26 101,14 102,3 107,-6 106,21 107,11 121,15
116,40 121,31 114,23 104,31 114,31 113,35 124,42 127,37 140,36 135,35 151,-34 145,-38 116,-32 153,-27 175,-37
