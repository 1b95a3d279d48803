map
S....#.
.......
..#..1.
.......
L......

route S 1 L

wall stone 2
#

wall corner 1
##
#.
