# One pair weaves to the right and back through the others, which hang straight down.
name Cloth and twist
tile 1,2

stitch out  at 0,0 CTCT to 0,1 1,0
stitch back at 0,1 CTCT to -1,1 0,2
