// The snails start at S, visit 1 and 2, and finish at the lettuce.
map
......#........
S..........#...
....#....1.....
...............
..#.......#....
.......#.......
....2..........
.#.........#..L
......#........

route S 1 2 L

wall stone 6
#

wall plank 3
###

wall corner 2
##
#.
