# Six pins round each hole.
name Honeycomb ground
tile 4,4
pairs 14
repeats 4
grid 4.5,4
edge TTpTT
colors ivory ivory gold gold gold gold ivory ivory

stitch a at 2,0 CTTpCTT to 1,1 3,1
stitch b at 1,1 CTTpCTT to 0,2 1,3
stitch c at 3,1 CTTpCTT to 3,3 4,2
stitch d at 0,2 CTTpCTT to -1,3 1,3
stitch e at 1,3 CTTpCTT to 1,5 2,4
stitch f at 3,3 CTTpCTT to 2,4 3,5
