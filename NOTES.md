# Notes

## Open questions
None.

## Rules that must always hold
1. Every stitch takes exactly two pairs in and sends two out.
2. Every pin is listed once, and never before those that feed it. So a mesh whose stitches wait for
   each other in a circle is refused.
3. A cross swaps the middle two threads, a twist swaps the two of a pair, and nothing else moves. The
   same threads that start the strip reach its end, and none is lost, doubled or added.
4. The strip is my mesh, repeated: each pair goes where I sent it, and only turns at the edges.
5. A strip is refused for its size exactly when it would have more than 100,000 pins, or more than
   1,000,000 moves.
6. The piece is never shorter than I asked, and no bobbin gets less than its own thread's way calls
   for. Lengths within 0.001 mm count as equal.
7. Every ground that I can work diagonally I can also work in rows, and I get the same lace.
8. The pictures show the same lace as the working order. I can see which thread is on top, whatever
   colors I choose, and with more than six kinds of stitch I can tell every pin's moves without color.
9. The pages, joined at their marks, are the life-size pattern. No pin is lost, moved or added.
10. When I'm told that a picture couldn't be saved, all three pictures are as I left them, unless there
    was a crash, or the disk failed just as the finished pictures were put in place.
11. Runs at once leave the folder as runs in turn would.

## Other rules

### The ground
- A mistake in the file is refused even if an option overrides its line. That includes a wrong or a
  second `order` line, and a file with both a `length` and a `repeats` line.
- Whole numbers go up to 1,000,000, and the grid is at least 0.1 mm.
- A stitch needn't have a cross, but a turn needs at least one twist.
- Two pairs can't run side by side between the same two stitches. Write a plait as one long stitch.
- Inputs and outputs can't alternate round a stitch. Such a mesh also has a circle, which is what's
  reported unless it spans more than three tiles.

### The strip and its sheet
- The strip begins at row 0. If pairs go upward, its ends may slant, so that no stitch lacks a feeder.
- A turn isn't counted as a stitch, and there's no footside with an edge pair of its own.
- The diagonal order takes each pin of the leftmost pair in turn, after all that it waits for.
- A thread's way runs from its first pin to its last, through every pin at which its pair is worked,
  even if no move there shifts it.

### The pattern and its pages
- A number may lie on a pair's line, but not on a dot. The dots shrink along with the numbers, and the
  page grows if a number or its letter would run off it.
- A kind of stitch is a sequence of moves, with its pin's place among them. Only the kinds that are in
  the strip count. The key lists them as they're met down each pair in turn, from the left.
- Nothing on a printed page is within 10 mm of the paper's edge. Every pair's number is whole on some
  page, as every pin is with its number and letter.
- Every row of pages has every column, even where a coarse grid leaves a page without a pin, since the
  others are joined through it.
- The key goes on the pattern's last page, below or beside the lace, if all of it fits there. Otherwise
  it has pages of its own, which say `Key` in place of a row and column, and count toward the 200.
- The numbers take different room in the two orders, so their size and the count of pages can differ. If
  rows alone would pass 200 pages, the pages' numbers and dots shrink until they fit, and pins.svg's don't.

### Saving
- A picture never overwrites the ground's file, and keeps the permissions of the picture that it replaces.
- Only a plain file counts as old pages, so a run without `--paper` also leaves a pipe or a device alone.
  Old pages count as write-protected just when a run with `--paper` couldn't replace them for that reason.

### Time and memory
- A strip takes about 0.02 to 0.05 ms and 2 to 4 KB of memory for each move, and twists cost the most.
  So 100,000 pins of torchon take about 10 s and 1 GB, and 1,000,000 moves take 20 to 50 s and 2 to 4 GB.
  The worst that's known, 99,999 pairs with turns of 50,000 twists, takes 3 minutes and 9 GB.
- Refusing one of the sample grounds for its size takes under a second and 100 MB, whatever size is
  asked for, and even with plaits of thousands of moves.
