# A diagonal net: half stitch, pin, half stitch.
name Torchon ground
tile 2,2
pairs 12
repeats 8

stitch a at 0,0 CTpCT to -1,1 1,1
stitch b at 1,1 CTpCT to 0,2 2,2
