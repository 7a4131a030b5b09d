# A match for --replay. Each line starts with the real time at which it was typed.
0:00 K
1:12 N7T
1:40 N10C
# The wrong shirt, put right within the wait.
3:05 V4T
3:07 U
3:09 V3T
3:35 V9M
6:10 N2Y
6:15 S
6:55 G
7:50 H
9:50 K
10:20 V5T
10:45 V9C
# The referee disallows that try, which is entry 12.
11:05 U12
13:30 V1T
13:55 V9M
16:58 NPT
17:05 F
