#!/usr/bin/env python3
# Has a browser print the built program's pages, and measures the PDF.
import os, pathlib, re, shutil, subprocess, sys, zlib

if not shutil.which("chromium"):
    pathlib.Path(os.environ["SKIP_FILE"]).write_text("there's no chromium")
    sys.exit()

torchon = pathlib.Path(__file__).parent / "../grounds/torchon.lace"
papers = {"a4": (210, 297), "letter": (215.9, 279.4)}
point = 25.4 / 72


def operands(drawing, operator):
    found = re.findall(rb"^([-\d. ]+) " + operator, drawing, re.M)
    return [[float(word) for word in line.split()] for line in found]


for paper, options, count in [
    ("a4", "", 1),
    ("a4", "--length 500", 2),
    ("a4", "--pairs 34 --repeats 25", 2),  # The key has a page of its own.
    ("letter", "--pairs 40 --length 500", 6),
]:
    command = [os.environ["PROGRAM"], torchon, "out", "--paper", paper, *options.split()]
    subprocess.run(command, check=True, capture_output=True)
    browser = "chromium --headless --no-sandbox --user-data-dir=profile --print-to-pdf=out.pdf"
    subprocess.run([*browser.split(), "out/pin-pages.html"], check=True, capture_output=True, timeout=120)
    pdf = pathlib.Path("out.pdf").read_bytes()

    width, height = papers[paper]
    sizes = re.findall(rb"/MediaBox \[0 0 (\S+) (\S+)\]", pdf)
    assert len(sizes) == count
    for across, down in sizes:
        assert abs(float(across) * point - width) < 0.2 and abs(float(down) * point - height) < 0.2

    streams = [zlib.decompress(packed) for packed in re.findall(rb" stream\n(x.*?)\nendstream", pdf, re.S)]
    drawings = [stream for stream in streams if b" Tj\n" in stream]
    assert len(drawings) == count
    for drawing in drawings:
        # The first transform is the whole page's, and the largest is that of the pattern's millimeters.
        unit, *scales = [matrix[0] for matrix in operands(drawing, b"cm")]
        assert abs(max(scales) * unit * point - 1) < 0.0001

        # All the ink is inside the first clip.
        x, y, across, down = [length * unit * point for length in operands(drawing, b"re\nW")[0]]
        assert min(x, y, width - x - across, height - y - down) > 10.2
