# Diamonds of four pins, set like a chessboard, with a stitch at each corner to join them.
name Rose ground
tile 4,4
pairs 14
repeats 4
grid 6
colors ivory ivory pink pink ivory ivory red red

stitch corner1 at 0,0 CTCT  to 0,1 1,0
stitch corner2 at 2,0 CTCT  to 1,0 2,1
stitch top1    at 1,0 CTpCT to 0,1 2,1
stitch left1   at 0,1 CTpCT to 0,2 1,2
stitch right1  at 2,1 CTpCT to 1,2 2,2
stitch foot1   at 1,2 CTpCT to 0,2 2,2

stitch corner3 at 2,2 CTCT  to 2,3 3,2
stitch corner4 at 0,2 CTCT  to -1,2 0,3
stitch top2    at 3,2 CTpCT to 2,3 4,3
stitch left2   at 2,3 CTpCT to 2,4 3,4
stitch right2  at 0,3 CTpCT to -1,4 0,4
stitch foot2   at 3,0 CTpCT to 2,0 4,0
