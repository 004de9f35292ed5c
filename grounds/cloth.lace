# One pair weaves to the right and back through the others, which hang straight down.
name Cloth and twist
tile 1,2
pairs 10
repeats 6
colors red gold ivory ivory ivory ivory teal teal ivory ivory ivory ivory

stitch out  at 0,0 CTCT to 0,1 1,0
stitch back at 0,1 CTCT to -1,1 0,2
