# The torchon mesh with a single half stitch at each pin. The pairs split up: half the threads hang
# straight down, and the others travel along the diagonals.
name Half stitch net
tile 2,2
pairs 12
repeats 8
edge T
colors red ivory ivory gold

stitch a at 0,0 CT to -1,1 1,1
stitch b at 1,1 CT to 0,2 2,2
