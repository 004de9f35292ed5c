# Notes

## Open questions
- **What is a turning edge?** The spec doesn't say. Here the outermost pair is twisted, goes round a
  pin and comes back in. A turn has one pair, so it isn't counted as a stitch. There's no footside
  with an edge pair of its own.
- **Does every stitch have a pin?** The spec orders "pins" and "stitches" alike, so here it does.

## Rules that must always hold
1. Every stitch takes exactly two pairs in and sends two out.
2. I'm never told to work a stitch before those that feed it, and every pin is listed once.
3. A mesh whose stitches wait for each other in a circle is refused.
4. The same threads that start the strip reach its end. None is lost, doubled or added.
5. A cross swaps the middle two threads, a twist swaps the two of a pair, and nothing else moves.
6. The strip is my mesh, repeated: each pair goes where I sent it, and only turns at the edges.
7. The pictures show the same lace as the working order.
