5-6-2-3 2 02 3 (2) 3 (1)
7-9-3-42 04 5 (13) 4 (25) 3 04 5 (15)
5-6-2-0 3 0 (2) 03 (2) 03
5-6-2-72057594037927936 0 1 (03) 2 (03) 2
3-16-16-7 (1) 0 1 0 (1) 0 1 0 1 1 0 1 0 1 0 1
4-9-9-7 1 (02) 1 (2) 1 (02) (02) (02) (02)
5-5-5-1341 (02) (13) (02) (13) (03)
5-5-5-388 (2) 0 (13) (02) (1)
3-2-2-233215 (0) (1)
3-3-3-337944 (1) (0) 1
3-5-1-547402 1 0 1 0 (1)
3-8-4-861589 1 (0) 1 0 1 (0) 1 0
3-12-4-280505 0 1 0 1 0 (0) 1 0 1 0 (1) 0
3-16-4-699421 1 0 1 (0) 1 0 1 0 1 (0) 1 0 1 0 1 0
4-2-2-241134 (02) (1)
4-3-3-345863 (0) (1) (02)
4-5-2-555321 0 (2) 0 (1) 02
4-8-1-869508 2 (1) 2 0 1 0 2 0
4-12-1-288424 1 2 (1) 2 0 2 2 1 0 2 1 0
4-16-1-707340 2 1 0 2 1 2 0 2 0 2 1 02 (0) 2 0 1
5-2-2-249053 (13) (02)
5-3-1-353782 (13) 02 0
5-5-3-563240 (13) (2) 0 (13) 0
5-8-2-877427 13 2 03 2 13 (2) 0 (3)
5-12-2-296343 13 02 1 3 2 03 2 1 (03) 1 0 (2)
5-16-2-715259 13 0 2 13 2 03 1 02 (1) 02 (13) 0 1 03 2 3
6-2-1-256972 (03) 24
6-3-2-361701 1 (024) (13)
6-5-4-571159 (024) 13 (024) (13) (04)
6-8-3-885346 2 (13) 24 (1) 04 1 (03) 14
6-12-3-304262 (4) 02 1 024 (24) 13 4 3 (02) 1 03 4
6-16-3-723178 (2) 03 4 2 (13) 24 (3) 024 13 04 3 0 2 14 03 14
7-2-2-264891 (15) (024)
7-3-3-369620 (025) (14) (03)
7-5-1-579078 035 02 (4) 1 05
7-8-4-893265 3 (025) 13 (24) (13) (024) 15 04
7-12-4-312181 5 24 (35) (4) 13 (5) 24 035 (14) 0 135 4
7-16-4-731097 5 (24) 035 024 5 2 (135) 2 (05) 3 (14) 3 5 024 5 0
8-2-2-272810 (026) (135)
8-3-3-377539 (046) (135) (26)
8-5-2-586997 06 35 (024) 36 (05)
8-8-1-901184 05 246 05 46 13 26 03 (5)
8-12-1-320100 6 24 13 05 46 3 246 135 (26) 15 03 46
8-16-1-739016 36 25 36 0246 03 14 2 04 02 13 46 25 04 15 (026) 3
5-6-h2.4-7 02 (13) 02 (1) 02 1
7-12-h9.10.12-1 15 24 05 2 1 4 35 024 (135) (024) 35 (1)
5-6-h3.4-1 3 02 (3) (2) 3 1
5-6-h1.6-0 (3) 0 2 03 2 03
5-6-h1.2.3.4.5.6-0 (3) 0 (2) 03 2 03
8-16-h16-72057594037927936 1 04 26 5 026 0 146 36 024 136 5 6 25 1 5 (06)
