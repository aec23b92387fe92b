-168,66 -162,70 -156,71 -141,70 -128,70 -115,68 -96,68 -94,72 -88,68 -82,69 -87,64 -94,60 -92,57 -82,55 -79,51 -77,57 -78,62 -70,61 -68,58 -64,60 -56,52 -66,50 -64,46 -70,43 -74,40 -76,35 -81,31 -80,25 -84,30 -90,29 -97,28 -97,21 -94,18 -90,21 -87,21 -88,16 -83,15 -83,10 -77,9 -80,7 -86,11 -92,14 -97,16 -105,19 -106,23 -114,31 -110,23 -115,28 -118,34 -121,35 -124,40 -124,48 -131,55 -140,60 -150,60 -164,54 -158,59 -166,61 -161,64
-77,9 -72,12 -62,10 -52,5 -50,0 -40,-3 -35,-7 -39,-13 -41,-22 -48,-26 -54,-35 -58,-35 -57,-38 -65,-41 -66,-47 -69,-51 -65,-55 -72,-54 -75,-49 -73,-38 -70,-19 -76,-14 -81,-5 -80,0 -77,4
-6,36 10,37 11,34 19,30 22,33 32,31 37,21 43,12 51,12 48,5 39,-5 41,-15 35,-20 35,-24 28,-33 19,-35 15,-27 12,-18 14,-11 9,-1 9,4 4,6 -8,4 -13,8 -17,14 -17,21 -10,30
-9,37 -9,43 -1,44 -4,48 2,51 8,54 9,57 11,54 20,55 24,59 30,60 22,60 21,63 25,65 22,66 17,62 19,60 14,55 11,59 6,58 5,62 14,68 26,71 41,67 34,66 37,64 44,67 60,69 69,68 70,73 80,73 104,78 113,74 130,71 141,73 160,70 180,69 180,65 178,62 164,60 162,55 157,51 156,57 162,62 155,59 143,59 135,55 141,53 140,48 135,43 128,40 129,35 126,34 125,39 118,39 122,37 119,35 122,30 117,23 106,20 109,13 105,9 100,13 100,8 104,1 98,8 98,16 94,16 91,22 87,21 80,15 80,10 77,8 73,17 72,21 66,25 57,26 50,30 48,29 52,24 56,26 60,22 55,17 43,13 39,21 32,31 35,32 36,37 27,37 26,40 33,42 41,41 39,47 31,46 28,42 23,40 23,37 19,42 13,46 12,44 18,40 16,38 15,40 9,44 3,43 0,39 -2,37 -6,36
-180,69 -170,66 -173,64 -180,65
114,-22 122,-18 126,-14 132,-11 137,-12 136,-15 141,-17 142,-11 146,-19 153,-26 150,-37 144,-38 138,-35 131,-31 116,-35
-73,78 -60,82 -30,83 -18,80 -22,70 -40,65 -43,60 -50,62 -54,68 -58,75
-90,73 -78,73 -62,67 -65,62 -78,64 -73,68 -88,70
-125,72 -121,75 -105,73 -101,70 -114,69
-96,77 -90,81 -65,83 -78,77 -80,75 -92,75
-180,-78 -150,-77 -130,-74 -100,-73 -75,-72 -58,-63 -62,-74 -40,-78 -10,-71 30,-69 55,-66 72,-69 90,-66 135,-66 170,-71 165,-78 180,-78 180,-90 -180,-90
-5,50 1,51 2,53 -2,56 -3,59 -6,58 -3,54 -5,52
-10,52 -6,52 -6,55 -10,54
-24,65 -16,67 -13,65 -19,63
130,32 135,33 141,35 142,40 145,43 142,45 140,41 137,37 131,35
44,-25 47,-25 50,-15 49,-12 44,-17
95,5 98,4 106,-3 106,-6 101,-3
105,-7 107,-6 115,-8 114,-9
109,1 117,7 119,5 116,-4 110,-3
131,-1 138,-2 146,-5 151,-11 144,-8 139,-8
120,18 122,18 126,8 125,6 122,7 120,14
173,-35 178,-38 174,-42 170,-47 166,-46 173,-41
-85,22 -81,23 -74,20 -78,20
