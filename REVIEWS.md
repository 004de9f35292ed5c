# Reviews

## 2027-01-08, at fac502d

No wrong sheet, panic or lost picture was found. There are three small bugs.

### Tried
- 10,000 random meshes, with random moves, grids and widths, in both orders and with pages. The 9,770
  that were accepted were held against a separate model: each pair's way, the order in rows, thread
  ends, amounts to wind, and each pin being on some page. Both orders gave the same preview. The rest
  were refused for drifting, rightly in the three that I read. 12,000 arbitrary meshes caused no panic.
- 100,000 pins as the widest and the longest strip, a tile of 20,000 stitches, plaits of 2,000 moves,
  a key with hundreds of kinds, a slanting strip, and patterns near 200 pages.
- Odd names, line ends and options, a ground that's piped in or has a picture's name, linked folders,
  a write that's cut short, a full output, and two runs at once. The pictures were viewed in Chromium.
- Not tried: write protection, since this ran as root.

### Bugs, worst first
Each input is grounds/torchon.lace with one change.

1. **The key in pins.svg loses the end of a long plait.** Give stitch `a` the moves `CT` 80 times over.
   The key should show all of them and the `p`, as the sheet does (NOTES.md, rule 7, and "Write a plait
   as one long stitch"). In Chromium the line runs off the page, and the last 6 of its 161 letters are
   cut off, so it shows a shorter plait with no pin. 60 times over is cut too. The exit code is 0.
2. **A long name in capitals is cut off in pins.svg and preview.svg.** Use
   `name HONEYCOMB GROUND FROM GRANDMOTHER WOODWARD NO 12`. Both pages widen for the name, and should
   show all of it. In Chromium both titles end in `NO 1`, which reads as another pattern's name.
3. **Plaits take several times the memory that NOTES.md gives.** Give both stitches `CT` 10 times over,
   with `--pairs 99 --repeats 1000`. By NOTES.md that's about 10 s and 800 MB. It took 29 s and 4 GB.
   With 30 times over, 4,100 pins took 474 MB, which would be over 10 GB at the limit. So the limit on
   pins doesn't keep a strip from using up the memory, which is what it was asked for.

### For the owner to decide
These follow README.md or NOTES.md, but could hurt.

- **Numbers can be too small to read, with no warning.** Torchon with `grid 2` and
  `--pairs 40 --length 1000` has a font of 0.51 mm, or under 1.5 points, on its pages too. With
  `grid 1.5` it's 0.38 mm. Should there be a warning, or an enlarged copy to read the numbers from?
- **The pins span one row less than the length asked for.** With `--length 480` the sheet says
  `480 mm long`, and from the first pin to the last is 475 mm for torchon, and 474 mm for rose. That's
  right for a piece that's joined in a ring. Is it "never shorter than I asked" for one that isn't?
- **Rows can double the pages.** Torchon with `grid 14.2,5` and `--repeats 9 --paper a4` takes one page
  diagonally, and two in rows. Should the numbers shrink here, as they do at the limit of 200?
- **Two runs at once can leave pictures of two laces, and both exit with 0.** In 7 of 300 tries, the
  pages were from one run, and the pattern and preview from the other. Should one wait for the other?

## 2027-01-08, at b2bf9dc

A second review of the same code, looking where the first didn't. It found two more small bugs, and no
wrong sheet or panic. The three bugs above are still open.

### Tried
- Write protection, as root without its right to override permissions: 750 mixes of the pictures' and
  the folder's modes, with and without `--paper`. Protected pictures were kept, and a failed save
  changed nothing.
- 173 saves with a system call made to fail, saves stopped by a signal, a closed output, and two or
  four runs at once. Failed saves stayed within README.md's limits.
- 14,000 random meshes, with tiles up to 30 by 30, pairs that go upward, tallies, stitches without a
  cross, and grids as uneven as 100 to 1. A separate judge agreed on which were good, and all 1,738 of
  those were accepted. 1,414 of them were also made with about 3,000 pins, each in under 5 s.
- Torchon's file cut short at every byte, given twice and in other encodings, its sheet and pattern
  fed back in, and names with markup, joiners and Hebrew.
- In Chromium: black threads, a tally, pair numbers above 100, a slanting strip, and printing 194 pages.

### Bugs, worst first
1. **With black threads, the preview doesn't show over and under.** Run grounds/cloth.lace with
   `--colors black`, which is one of the named colors. README.md says that the preview shows each thread
   "passing over and under the others", and with `--colors gray` it does. In black the threads merge into
   one flat shape, in which neither the upper thread nor a thread's way can be made out. A thread
   (`#17171c`) and its outline (`#10151f`) have a contrast of 1.02 to 1, where red has 5 to 1.
2. **Two runs at once can make a private picture readable by all.** Save a lace with `--paper a4`, and
   `chmod 600` its three pictures. With a umask of 022, start grounds/torchon.lace with `--paper a4`
   twice at once in that folder. All three should stay 600 (NOTES.md, "A picture keeps the permissions
   of the one that it replaces"). README.md's limit is only for runs that save different laces. In 29
   of 500 tries, pins.svg or pin-pages.html became 644, and both runs exited with 0. One run alone kept
   600 in all of 100 tries.

### For the owner to decide
These follow README.md or NOTES.md, but could hurt.

- **A slanting piece can have almost none of its length at full width.** Take this ground, with
  `--pairs 20 --length 200`. The sheet says `200 mm long`, and each edge is about that. But the right
  edge begins 195 mm above the left, so the two run side by side for just one row. There's no warning,
  and only NOTES.md mentions the slant. Should the length count only the part that has the full width?

      tile 1,2
      stitch out  at 0,0 CTCT to 0,1 1,-2
      stitch back at 0,1 CTCT to -1,3 0,2

- **Ctrl-C during a save acts like a crash.** Sent just as the pictures were put in place, it left no
  pins.svg, and new pages beside the old preview. The old pattern and pages were under hidden names
  such as `.pins.svg.919909471.old`. The moment is brief, but a later save doesn't clear such files
  away. SIGTERM and SIGHUP do the same. Should the save finish, or be undone, before the command stops?
- **A long piece's preview is very slow to open.** For torchon, Chromium took 3 s at `--length 4000`
  and 26 s at 16000. At 48000, which is within the limits on pins and pages, the file has 140 MB and
  hadn't been shown after 100 s. Should the preview show only the first part of a long piece?
