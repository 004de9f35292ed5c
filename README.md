# Bobbin Lace Grounds

This program helps a lacemaker plan a strip of bobbin lace. You describe a small piece of mesh, and it
repeats that into a strip, tells you in which order to work the stitches, and follows every thread to
the end. It also draws a pattern to prick, and a preview of the lace in color.

Bobbin lace is made on a pillow, from threads that hang on bobbins in twos, which are called *pairs*.
A *stitch* takes two neighboring pairs, crosses and twists their four threads, and is held by a *pin*.
At the strip's edge, a pair goes round a pin alone and comes back in, which is a *turn*. A mesh of
stitches that repeats is called a *ground*, and the piece that's repeated is its *tile*.

## A small example

Save this ground as small.lace, in the project's folder:

    name Small torchon
    tile 2,2
    pairs 3
    repeats 1
    stitch a at 0,0 CTpCT to -1,1 1,1
    stitch b at 1,1 CTpCT to 0,2 2,2

Its tile is two columns wide and two rows high, and has two stitches. Stitch `a` is at column 0 of
row 0, and sends its pairs one row down, to the left and to the right. Its moves, `CTpCT`, are cross,
twist, pin, cross and twist. The strip will be three pairs wide and one tile long.

Build the program, and give it the ground and a folder for the pictures:

    stet build -o tmp/lace
    tmp/lace small.lace out/small

It saves the pattern as out/small/pins.svg and the preview as out/small/preview.svg, and prints this
*sheet* of instructions:

    Small torchon
    3 pairs, 1 repeat, 2 stitches, 2 turns

    Pin  Pairs  Moves  Stitch
      1  1-2    CTpCT  a
      2  1      TTp    left turn
      3  3      TTp    right turn
      4  2-3    CTpCT  b

    Thread  Ends at  Color
         1        5  ivory
         2        6  ivory
         3        2  red
         4        1  red
         5        4  gold
         6        3  gold

The first table lists the pins in the order to work them, and the second says where each thread ends.
Pairs and threads are counted from the left, starting at 1. A pair's number is its position on the
pillow, whichever threads lie there. A thread's number is the position where it started, so here the
leftmost thread ends fifth from the left.

The folder grounds/ has five grounds to start from, and options change a strip's size and colors:

    tmp/lace grounds/rose.lace out/rose
    tmp/lace grounds/torchon.lace out/torchon --pairs 8 --repeats 12 --colors red,red,ivory,ivory,ivory,ivory

The exit code is 1 if the ground is refused, 2 for a wrong option or a file that can't be read, and 3
if the output can't be written.

In the lace that the program works out, it's proved that every stitch takes two pairs in and sends two
out, that none comes before those that feed it, and that no thread is lost. Reading the file, writing
the sheet, and drawing and saving the pictures are only tested.
[The full list](#whats-proved-and-whats-only-tested) is further down, and [the limits](#limits) follow it.

## Writing a ground

Draw one tile of the mesh on graph paper. Columns count to the right and rows count down, from 0,0.
Then write it down as in the example. A comment takes a whole line, which begins with `#`.

Each stitch has a name, a place in the tile, its moves, and the places that its two pairs go to, in
either order. Those may be in a neighboring tile, up to a tile's width and height away. Pairs may
also go sideways, or up for a while. The moves are letters, in either case:

| Move | What it does |
|-|-|
| `C` | Cross: the second of the four threads goes over the third |
| `T` | Twist: in both pairs, the right thread goes over the left |
| `L`, `R` | Twist only the left pair, or only the right |
| `p` | Put the pin in. Without it, the pin goes in last |

`tile` comes before the stitches. `name` and these lines may be left out:

| Line | What it sets | Default |
|-|-|-|
| `pairs 14` | The strip's width. `--pairs` overrides it | 12 |
| `repeats 4` | Its length in tiles. `--repeats` or `--length` overrides it | 6 |
| `length 500` | Its length in millimeters, in place of `repeats`. Either option overrides it, but they can't both be given | None |
| `order rows` | The order of work, `diagonal` or `rows`. `--order` overrides it | `diagonal` |
| `edge TTpTT` | What an outermost pair does at the pin where it turns back | `TTp` |
| `grid 4.5,4` | Millimeters between columns, and between rows. One number sets both | 5 |
| `colors red ivory #c0ffee` | The threads' colors from the left, repeated as needed. `--colors` overrides it | Nine colors, one for each pair in turn |

The named colors are white, ivory, gray, black, brown, red, orange, gold, green, teal, blue, purple
and pink. The strip's leftmost pair is the left pair of the first stitch that's listed, so list
another first for a different edge.

A ground is refused, with the reason, if a pair arrives at no stitch, a stitch doesn't take in two
pairs and send out two, stitches wait for each other in a circle, pairs meet outside a stitch, the
pairs drift sideways, the mesh falls apart into ribbons, or its threads can't be drawn apart.

## The pictures

The command saves two pictures in the folder:

- **pins.svg** is the pattern to prick, at life size, with the pins numbered in working order. Its
  key gives each kind of stitch an ink. With more than six kinds, not counting the turn, each also has
  a letter, which follows the pin's number, as in `12D`, and begins its line of the key, as in
  `D: CTpCT`. The letters skip C, L, P, R, T, I and O, and after Z come AA, AB and AD. Turns have none.
  The numbers shrink to fit between the pins, so on a fine grid they can be too small to read.
- **preview.svg** shows each thread in its color, passing over and under the others. The threads
  settle as if they were pulled taut, and are drawn thinner if they'd hide a crossing. If that isn't
  enough, or they'd cross anywhere that they aren't worked, as long plaits can, the whole strip is
  drawn as a diagram instead, with a straight braid at each pin. The preview is enlarged, for viewing
  on a screen: its threads are always 1.1 mm thick, so its page can be meters wide. A light thread has a
  dark outline, and a dark thread a light one. Each has a WCAG contrast of at least 3 to 1 with its
  outline, and one of the two has that with the background. A very long preview opens slowly.

With `--paper` it saves a third, **pin-pages.html**, which is the pattern cut into pages to print.
The paper is `a4` or `letter`, with or without `--length`. Print the file from a browser at 100%,
with no added margins, and measure the ruler. Each page gives its row and column. Neighbors overlap,
and have a crossed diamond at each end of the line where they join. Cut the later page along that line,
and lay it on the earlier so that the diamonds are whole again. Join each column from the top, and
then the columns from the left. The key comes at the end. More than 200 pages are refused.

## Working in rows

This command numbers the pins across the lace:

    tmp/lace grounds/torchon.lace out/torchon --pairs 40 --order rows

The usual order, `--order diagonal`, runs far down the left edge before it finishes the top row. On a
roller pillow, `--order rows` keeps the work level. Of the pins whose pairs have come to them, it takes
the highest, and of those in one row the leftmost. A turn is a pin like any other. Where a pair weaves
back to the left, as in cloth, that row still has to be worked from the right.

The sheet, the pattern and its pages get the new numbers. The pins' places, letters and key, the preview,
where each thread ends and how much to wind stay the same. It works with every other option.

## A piece made to measure

You can ask for a length in place of a number of repeats:

    tmp/lace grounds/cloth.lace out/cloth --length 500 --paper a4

This uses the fewest repeats that reach 500 mm. A length is in whole millimeters, up to 1,000,000, and
a repeat is the tile's height times the spacing of rows. The sheet then also says how much to wind:

    Cloth and twist
    10 pairs, 50 repeats, 900 stitches, 200 turns
    500 mm long
    ...
    Thread  Ends at  Wind cm  Color
         1        1      855  red
         2        2      855  gold
         3        3      105  ivory
    ...
    Bobbins  Total cm  Color
          2       960  red
          2       960  gold
         12      1260  ivory
          4       420  teal

A length counts whole repeats along each edge. So the pins may span a row less, and a piece whose ends
slant has less than that at its full width.

**The amount to wind is a rule of thumb:** one and a half times the thread's way, in straight lines
from pin to pin, plus 30 cm, rounded up. Thick thread or long plaits may take more. In choosing repeats
and in rounding, lengths within 0.001 mm count as equal.

## What's proved, and what's only tested

The proofs cover working out the lace. Reading the file, applying the options, writing the sheet and
drawing the pictures are only tested. The proofs say nothing of a run that panics, and don't show that a
good ground is accepted. Here a pair means a position on the pillow, whichever threads lie in it.

These are proved:

- Every stitch takes exactly two pairs in and sends two out, in the tile and in the strip. In the strip
  they're two neighboring pairs, and each comes to it once. A turn takes one outermost pair.
- Each pair goes from pin to pin only by ways that the file gives, for as many repeats as were asked
  for. Each stitch has the moves that the file gives for its place.
- In both orders, every pin is worked once, and only after the pins that its pairs come from.
- In rows, the next pin is always the highest of those whose pairs have come to them, and of those in
  one row the leftmost.
- A ground in which stitches wait for each other in a circle is never accepted, however large the
  circle is, and even if it's outside the strip.
- No strip that's accepted has more than 1,000,000 moves.
- Working a stitch swaps the threads just as its crosses and twists say, and moves no others.
- Each thread ends where it would if every pin were worked in order, with its own pairs and moves.
  The same threads that start the strip reach its end, each once.
- For the amount to wind, the right threads are found at each pin, even after they change pairs.
  Measuring from pin to pin, and the amount itself, are only tested.
- A length gets the fewest repeats for which the sheet's `mm long` is at least what was asked for.
  Working that figure out from the grid is only tested.
- There are just enough rows and columns of pages to cover the pattern, and anything that's no larger
  than their overlap fits whole on one of them. It's only tested that the pattern is measured rightly,
  and that the overlap is at least 10 mm, and large enough for any pin with its number.
- Nothing is saved until the ground has been accepted, and its preview and any pages have been drawn.

These are checked on every run:

- Neighboring pairs come to the stitches that they share in the same order. The proofs about the strip
  rest on this check, and the program panics if it fails. No ground is known to fail it.
- A strip has just as many pins as were counted before it was made, or the program panics. So none has
  more than 100,000.
- The middle lines of the preview's threads meet only at the crossings that were laid out, and do
  cross there. No other thread is painted over the upper one at the middle of a crossing. If no layout
  passes, the ground is refused. The check itself is only tested. Between crossings, one thread can
  still partly hide another.

The tests check the following, and no proof does:

- That good grounds are accepted, and that a circle which is reported is real. The tests try
  thousands of small meshes, and the five grounds with their pins nudged at random.
- That a strip which is refused for its size is over a limit, and would really have the count
  that's given.
- That no two pins share a place, so that a pair only turns where its partner is beyond the edge.
- That a stitch's two pairs leave by different ways, the left pair by the left one, and which thread
  is on top in a cross or a twist.
- That a failed save changes nothing, and that write-protected pictures are kept. The tests put files,
  folders, links and pipes in the pictures' places, fill the disk, and fail each step in turn.
- That runs at once take turns. The tests interleave two and three runs, kill one at each step, and
  start the built program four times at once.
- That a refusal gives the right reason, and that the usual order runs down the diagonals.
- That the pictures show the same lace as the sheet. The tests read all three back from their text,
  for the five grounds, and for their meshes with random moves. In the pattern they compare each
  pin's number, its moves in the key, each pair's number and line, and the ruler. In the preview,
  each thread has to pass the same threads as on the sheet, in order, over or under, and no others.
- The contrast of threads and outlines, for every named color, every gray, and random codes.
- A piece's length, against whole-number arithmetic, and the amounts to wind, against numbered bobbins
  that are worked by the sheet and measured on the pattern.
- That rows give the same lace as the diagonal order: the same preview, byte for byte, and the same
  pins, letters, key, ends and amounts to wind. Also that their numbers don't take a pattern past 200 pages.
- That the pages join into the pattern. The tests read each page back, and compare its pins, numbers
  and lines with pins.svg, its marks with its neighbors', and the key. A script has Chromium print them,
  and measures the count, size, scale and margins of its pages. No other browser has been tried.
- That titles and the key show whole. A script has Chromium measure them, in its own font and in
  DejaVu Sans, for each visible ASCII character and some of the widest others.
- That the letters and the key give each pin's moves without color, for up to 381 kinds of stitch.
- That each number in the pattern, with its letter, is nearest to its own pin or pair, and touches no
  other. This and the preview are also tried with the pins moved about, on grids of many shapes.

## Limits

### The size of a strip

A strip may have up to 100,000 pins and 1,000,000 moves, at the size that it has after the options
override the file. Both count stitches and turns, and a move is each C, T, L or R on the sheet. A larger
strip is refused with its count. A mistake in the file or a flaw in the mesh is reported first, then too
many pins, then too many moves, and then too many pages. A million moves take several GB of memory.

### Saving

A run without `--paper` removes an old pin-pages.html as part of its save, so that the folder never
shows two laces. It leaves alone a folder, a link or the ground's own file of that name. To keep your
pages, write-protect them. A run that would remove or replace a write-protected picture fails instead,
unless it's run by root, who may write any file. A link in the place of a picture that's to be saved is
never followed or replaced. The command says so in one line, and exits with 3.

The pictures are saved together. If one can't be saved, the command names it, prints no sheet, and
leaves all as they were, with no other file beside them. If it made the folder, it removes it, but not
any that it made above it. If only printing the sheet fails, the new pictures stay. This has two limits:

- The disk needs room for all the new pictures beside the old ones.
- A crash, or a disk that fails just as the finished pictures are put in place, can leave some old and
  some new, or the old pattern, the old pages or an unfinished picture under a hidden name. Ctrl-C
  during a save counts as a crash.

Runs that save in one folder at once take turns, by a lock on the folder that ends even if its run is
killed. A folder that you may not list can't be locked, so there the save makes a file, .pictures.lock,
and removes it again. Runs don't wait for each other on a disk that has no locks. They also might not
if they're on different machines, or are different users' and one may not list the folder.

### The room for words

Every title and line of the key shows whole. The pattern and the preview get a wider page if they need
it, and on the printed pages a long name is set smaller and the key's lines are broken. Viewers' fonts
differ, so each character gets the room below, as a multiple of the font's size. That's enough for every
capital of DejaVu Sans Bold. A line can only be cut off if its characters are wider than this on average.

| Characters | In the key | In a title |
|-|-|-|
| `M W m w % @` | 1 | 1.25 |
| Other capitals from A to Z, and `# & + < = > ^ ~` | 0.81 | 1.01 |
| The rest of ASCII | 0.62 | 0.77 |
| Any other character | | 1.96 |
