#!/usr/bin/env python3
# Has a browser lay out the built program's pictures, and measures whether their words show whole.
import html, json, os, pathlib, re, shutil, string, subprocess, sys

if not shutil.which("chromium"):
    pathlib.Path(os.environ["SKIP_FILE"]).write_text("there's no chromium")
    sys.exit()

torchon = (pathlib.Path(__file__).parent / "../grounds/torchon.lace").read_text()

# Each has a name, and the moves of stitch a.
grounds = [
    ("HONEYCOMB GROUND FROM GRANDMOTHER WOODWARD NO 12", "CTpCT"),
    ("Torchon ground", "CT" * 80),
]

# The widest line that a character can make has nothing else in it.
characters = string.ascii_letters + string.digits + string.punctuation + "ÆŒŴЖШЩщǄꝎ𝖂Ⅷ—‱שس花🧵"
grounds += [(character * count, "CT") for character in characters for count in (45, 150)]
grounds += [("Plait", move * 400) for move in "CTLR"]

# The browser's own choice, and the widest of the usual fonts.
fonts = ["sans-serif", "DejaVu Sans"]

# The text of each picture, and the words that it has to show.
pictures = []
for name, moves in grounds:
    ground = torchon.replace("CTpCT", moves, 1).replace("Torchon ground", name)
    pathlib.Path("ground").write_text(ground, "utf-8")
    command = [os.environ["PROGRAM"], *"ground out --pairs 3 --repeats 1 --paper a4".split()]
    subprocess.run(command, check=True, capture_output=True)
    for file, wanted in [("pins.svg", [name, moves]), ("preview.svg", [name]), ("pin-pages.html", [name, moves])]:
        svg = re.search("<svg.*</svg>", pathlib.Path("out", file).read_text("utf-8"), re.S)[0]
        pictures += [(file, svg.replace("sans-serif", font), wanted) for font in fonts]

measure = """<script>
const isWhole = text => {
  const box = text.getBBox(), page = text.ownerSVGElement.viewBox.baseVal;
  return box.x >= page.x && box.x + box.width <= page.x + page.width
    && box.y >= page.y && box.y + box.height <= page.y + page.height;
};
document.body.textContent = JSON.stringify([...document.querySelectorAll("div")].map(
  picture => [...picture.querySelectorAll("text")].map(text => [text.textContent, isWhole(text)])
));
</script>"""
body = "".join(f"<div>{svg}</div>" for _, svg, _ in pictures)
pathlib.Path("all.html").write_text(f"<meta charset='utf-8'><body>{body}{measure}", "utf-8")
browser = "chromium --headless --no-sandbox --user-data-dir=profile --dump-dom all.html"
page = subprocess.run(browser.split(), check=True, capture_output=True, timeout=120).stdout.decode()
measured = json.loads(html.unescape(re.search("<body>(.*)</body>", page, re.S)[1]))

faults = []
for (file, _, wanted), texts in zip(pictures, measured, strict=True):
    shown = "".join(words for words, _ in texts)
    faults += [f"{file} cuts off {words[:20]}" for words, is_whole in texts if not is_whole]
    faults += [f"{file} lacks {words[:20]}" for words in wanted if words not in shown]
assert not faults, f"{len(faults)} faults: {faults[:8]}"
