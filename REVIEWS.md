# Reviews

## 2027-01-08, at fac502d

No wrong sheet, panic or lost picture was found. There are three small bugs.

### Tried
- 10,000 random meshes, with random moves, grids and widths, in both orders and with pages. The 9,770
  that were accepted were held against a separate model: each pair's way, the order in rows, thread
  ends, amounts to wind, and each pin being on some page. Both orders gave the same preview. The rest
  were refused for drifting, rightly in the three that I read. 12,000 arbitrary meshes caused no panic.
- 100,000 pins as the widest and the longest strip, a tile of 20,000 stitches, plaits of 2,000 moves,
  a key with hundreds of kinds, a slanting strip, and patterns near 200 pages.
- Odd names, line ends and options, a ground that's piped in or has a picture's name, linked folders,
  a write that's cut short, a full output, and two runs at once. The pictures were viewed in Chromium.
- Not tried: write protection, since this ran as root.

### Bugs, worst first
Each input is grounds/torchon.lace with one change.

1. **The key in pins.svg loses the end of a long plait.** Give stitch `a` the moves `CT` 80 times over.
   The key should show all of them and the `p`, as the sheet does (NOTES.md, rule 7, and "Write a plait
   as one long stitch"). In Chromium the line runs off the page, and the last 6 of its 161 letters are
   cut off, so it shows a shorter plait with no pin. 60 times over is cut too. The exit code is 0.
2. **A long name in capitals is cut off in pins.svg and preview.svg.** Use
   `name HONEYCOMB GROUND FROM GRANDMOTHER WOODWARD NO 12`. Both pages widen for the name, and should
   show all of it. In Chromium both titles end in `NO 1`, which reads as another pattern's name.
3. **Plaits take several times the memory that NOTES.md gives.** Give both stitches `CT` 10 times over,
   with `--pairs 99 --repeats 1000`. By NOTES.md that's about 10 s and 800 MB. It took 29 s and 4 GB.
   With 30 times over, 4,100 pins took 474 MB, which would be over 10 GB at the limit. So the limit on
   pins doesn't keep a strip from using up the memory, which is what it was asked for.

### For the owner to decide
These follow README.md or NOTES.md, but could hurt.

- **Numbers can be too small to read, with no warning.** Torchon with `grid 2` and
  `--pairs 40 --length 1000` has a font of 0.51 mm, or under 1.5 points, on its pages too. With
  `grid 1.5` it's 0.38 mm. Should there be a warning, or an enlarged copy to read the numbers from?
- **The pins span one row less than the length asked for.** With `--length 480` the sheet says
  `480 mm long`, and from the first pin to the last is 475 mm for torchon, and 474 mm for rose. That's
  right for a piece that's joined in a ring. Is it "never shorter than I asked" for one that isn't?
- **Rows can double the pages.** Torchon with `grid 14.2,5` and `--repeats 9 --paper a4` takes one page
  diagonally, and two in rows. Should the numbers shrink here, as they do at the limit of 200?
- **Two runs at once can leave pictures of two laces, and both exit with 0.** In 7 of 300 tries, the
  pages were from one run, and the pattern and preview from the other. Should one wait for the other?
