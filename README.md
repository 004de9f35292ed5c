# Bobbin Lace Grounds

Repeats a small lace mesh into a strip, turns the pairs at its edges, finds an order in which to work
the pins, and follows every thread through its crosses and twists.

    stet build -o tmp/lace
    tmp/lace grounds/rose.lace out/rose
    tmp/lace grounds/torchon.lace out/torchon --pairs 8 --repeats 12 --colors red,red,ivory,ivory,ivory,ivory

It prints the working order and where each thread ends, and saves two pictures in the folder:

- **pins.svg** is the pattern to prick, at life size, with the pins numbered in working order.
- **preview.svg** shows each thread in its color, passing over and under the others.

grounds/ has five grounds to start from. The exit code is 1 if the ground is refused, 2 for a wrong
option or a file that can't be read, and 3 if the output can't be written.

## Writing a ground

Draw one tile of the mesh on graph paper. Columns count to the right and rows count down, from 0,0.

    # A line that begins with # is a comment.
    name Torchon ground
    tile 2,2
    stitch a at 0,0 CTpCT to -1,1 1,1
    stitch b at 1,1 CTpCT to 0,2 2,2

Each stitch has a name, a place in the tile, its moves, and the places that its two pairs go to, in
either order. Those may be in a neighboring tile, up to a tile's width and height away. Pairs may
also go sideways, or up for a while. The moves are letters, in either case:

| Move | What it does |
|-|-|
| `C` | Cross: the second of the four threads goes over the third |
| `T` | Twist: in both pairs, the right thread goes over the left |
| `L`, `R` | Twist only the left pair, or only the right |
| `p` | Put the pin in. Without it, the pin goes in last |

`tile` comes before the stitches. `name` and these lines may be left out:

| Line | What it sets | Default |
|-|-|-|
| `pairs 14` | The strip's width. `--pairs` overrides it | 12 |
| `repeats 4` | Its length in tiles. `--repeats` overrides it | 6 |
| `edge TTpTT` | What an outermost pair does at the pin where it turns back | `TTp` |
| `grid 4.5,4` | Millimeters between columns, and between rows. One number sets both | 5 |
| `colors red ivory #c0ffee` | The threads' colors from the left, repeated as needed. `--colors` overrides it | Nine colors, one for each pair in turn |

The named colors are white, ivory, gray, black, brown, red, orange, gold, green, teal, blue, purple
and pink. The strip's leftmost pair is the left pair of the first stitch that's listed, so list
another first for a different edge.

A ground is refused, with the reason, if a pair arrives at no stitch, a stitch doesn't take in two
pairs and send out two, stitches wait for each other in a circle, pairs meet outside a stitch, the
pairs drift sideways, or the mesh falls apart into ribbons.

## What's proved, and what's only tested

Proved, for every ground that's accepted:

- Every stitch of the tile takes exactly two pairs in and sends two out.
- The working order has each of the strip's pins once, and none comes before a pin that one of its
  pairs comes from. Where pins wait for each other in a circle, no order is ever given.
- The same threads that start the strip reach its end, each once.
- Working a stitch moves the threads just as its crosses and twists say, and moves no others.

Checked on every run: each stitch of the strip is reached by both of its pairs.

Only tested:

- That the strip's pairs go where the file sends them, and that good grounds are accepted. The tests
  try thousands of small meshes, and the five grounds with their pins nudged at random.
- That each pin is worked with the right pairs and moves. A plain model has to agree on where the
  threads end.
- Reading the file, giving the right reason for a refusal, and writing the sheet and the pictures.
- That threads cross in the preview just as often as on the pillow, for the five grounds. The
  preview's shapes are an approximation, and where many twists crowd into a sharp bend, threads can
  overlap that wouldn't in the lace.
