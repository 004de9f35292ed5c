#!/usr/bin/env python3
# Starts the built program several times at once in one folder.
import os, pathlib, subprocess

torchon = pathlib.Path(__file__).parent / "../grounds/torchon.lace"
widths = [3, 4, 5, 6]
os.umask(0o022)


def start(folder, options, stdout=subprocess.DEVNULL):
    return subprocess.Popen([os.environ["PROGRAM"], torchon, folder, *options.split()], stdout=stdout)


def save(folder, widths):
    runs = [start(folder, f"--pairs {pairs} --repeats 1 --paper a4") for pairs in widths]
    assert [run.wait(60) for run in runs] == [0] * len(runs)
    return {file.name: file.read_bytes() for file in pathlib.Path(folder).iterdir()}


alone = [save("out", [pairs]) for pairs in widths]
pictures = list(pathlib.Path("out").iterdir())
for picture in pictures:
    picture.chmod(0o600)

for _ in range(100):
    assert save("out", widths) in alone
    assert all(picture.stat().st_mode & 0o777 == 0o600 for picture in pictures)

# A run whose sheet isn't being read doesn't hold up the next.
with start("out", "--repeats 500", subprocess.PIPE) as unread:
    unread.stdout.read(1)
    assert start("out", "").wait(60) == 0 and unread.poll() is None
